// dryrun check SCRIPT FIELD [OPTIONS]
// dryrun trim SCRIPT FIELD [OPTIONS] [--step TIME] [--out FILE]
// dryrun module [HARDWARE OPTIONS]
import children { Children }
import cli
import exec
import io
import system
import ./answers { Answers }
import ./broadcast { Broadcast }
import ./processes { Processes }
import ./protocol
import ./rehearsal { Field, Jobs }
import ./report { Report }
import ./show { Hardware, Show }
import ./simulator { Simulator }
import ./steps { Step }
import ./trim_report { TrimReport }
import ./trimming { Advice }
import ./units { max_micros }

// Nothing reaches a module except by way of the claims on `rehearse`.
claim never uses Field.send except [rehearsal.rehearse]
claim never uses Children.send except [Field.send]

// The only way that it writes is one that can't replace a file. All that it starts is itself.
claim never uses files except [files.read, io.save_new, exec.start]

// Checks that a fireworks show's firing modules will fire on cue.
type Command =
  | check(script: cli.File, field: cli.File, Options)  // run the show on simulated modules
  // find trims for modules that are off
  | trim(script: cli.File, field: cli.File, Options, TrimOptions)
  | module(Hardware)  // act as one simulated module, on standard input and output

Command is cli.Cli

data Options is cli.Cli {
  tolerance: Duration = 10ms,  // how far from its scripted time a cue may fire
  sync_every: Duration = 1s,   // the show time between sync pulses
  jobs: Jobs = 64,             // how many modules to run at once
  timeout: Duration = 60s,     // how long a module's process may take
}
  where tolerance >= 0s, "--tolerance can't be negative",
    1 <= sync_every.micros() <= max_micros, "--sync-every must be from 1us to 1000000000s",
    timeout > 0s, "--timeout must be more than 0s"

data TrimOptions {
  step: Duration?,  // round every trim to a multiple of this
  out: cli.File?,   // a new file in which to write the field with the trims
} where step is none or (step is some(size) and 1us <= size <= 1s), "--step must be from 1us to 1s"

TrimOptions is cli.Cli { out as "--out FILE" }

// Why the input can't be used, in words for the user.
data BadInput { message: Text }

// Also returns the field's text, which couldn't be read again if it came from a pipe.
fn read_show(script: cli.File, field: cli.File) -> (Show, Text) {
  script_text = io.read_text(script.path()) catch e { fail BadInput { message: e.unquoted() } }
  field_text = io.read_text(field.path()) catch e { fail BadInput { message: e.unquoted() } }
  modules = show.parse_field(field_text) catch e {
    fail BadInput { message: "{field.text()}: {e}" }
  }

  planned = show.parse_script(script_text, modules) catch e {
    fail BadInput { message: "{script.text()}: {e}" }
  }

  (planned, field_text)
}

// Prints the message on standard error, with any control characters escaped, and returns the code.
fn report_error(exit_code: u8, message: Str) -> u8 {
  io.report(exit_code, "dryrun: {system.unquoted_line(message)}")
}

// Whether these are the answers from a run of the whole show, as the options asked for it.
spec fn is_run_of(planned: Show, answers: [Answers], pulses: Size, options: Options) -> Bool {
  any rehearsal.rehearse(modules, broadcast, jobs, left_out) returned said {
    modules == planned.modules
      and left_out.is_empty()
      and broadcast.cues == planned.cues
      and broadcast.interval == options.sync_every.micros()
      and broadcast.pulses() == pulses
      and jobs == options.jobs
      and identical(said, answers)
  }
}

spec fn is_printed(report: Report) -> Bool {
  any Report.text(shown) returned text { shown == report and io.printed() == text.bytes }
}

fn check(script: cli.File, field: cli.File, options: Options) -> u8 {
  // An exit code of 0 or 1 is the verdict of the report that was printed, on the show that was
  // read.
  claim if result < 2 {
    any Report.new(planned, answers, pulses, tolerance) returned report {
      read_show returned (planned, _)
        and is_run_of(planned, answers, pulses, options)
        and tolerance == options.tolerance.micros()
        and is_printed(report)
        and (result == 0) == report.passes
    }
  }

  (planned, _) = read_show(script, field) catch e { return report_error(2, e.message) }
  broadcast = Broadcast(planned.cues, options.sync_every.micros())
  answers = with Field = Processes(options.timeout) {
    rehearsal.rehearse(planned.modules, broadcast, options.jobs) catch _ {
      return report_error(3, "the dry run was interrupted")
    }
  }

  report = Report(planned, answers, broadcast.pulses(), options.tolerance.micros())
  io.write_stdout(report.text()) catch e {
    return report_error(3, "the report is incomplete: {e.unquoted()}")
  }

  if report.passes { 0 } else { 1 }
}

spec fn is_as_asked(
  advised: Show,
  broadcast: Broadcast,
  jobs: Jobs,
  tolerance: Int,
  planned: Show,
  options: Options,
) -> Bool {
  advised == planned
    and broadcast.cues == planned.cues
    and broadcast.interval == options.sync_every.micros()
    and jobs == options.jobs
    and tolerance == options.tolerance.micros()
}

// Whether this is the advice on the whole show, as the options asked for it.
spec fn is_advice_on(planned: Show, advice: [Advice], options: Options, step: Step?) -> Bool {
  if step is none {
    any trimming.advise(advised, broadcast, jobs, tolerance) returned given {
      is_as_asked(advised, broadcast, jobs, tolerance, planned, options) and given == advice
    }
  } else {
    any steps.advise_in_steps(advised, broadcast, jobs, tolerance, size) returned given {
      is_as_asked(advised, broadcast, jobs, tolerance, planned, options)
        and size == step
        and given == advice
    }
  }
}

spec fn is_table_printed(report: TrimReport) -> Bool {
  any TrimReport.text(shown) returned text { shown == report and io.printed() == text.bytes }
}

// Whether the field was saved with the trims that were advised.
spec fn is_saved(field_text: Str, advice: [Advice]) -> Bool {
  any show.with_trims(text, trims) returned trimmed {
    text == field_text
      and trims == advice.map(one => one.trim)
      and any io.save_new(_, contents) returned _ { contents == trimmed.bytes }
  }
}

fn trim(script: cli.File, field: cli.File, options: Options, step: Step?, out: Path?) -> u8 {
  // An exit code of 0 or 1 is the verdict of the table that was printed, on the show that was read,
  // and any file that was asked for has been saved with the table's trims.
  claim if result < 2 {
    any TrimReport.new(planned, advice) returned report {
      (any read_show(_, _) returned (as_read, field_text) {
        as_read == planned and (out is none or is_saved(field_text, advice))
      })
        and is_advice_on(planned, advice, options, step)
        and is_table_printed(report)
        and (result == 0) == report.passes
    }
  }

  // No module starts until the file's name was found to be free, and without one nothing is saved.
  claim before trimming.advise(_, _, _, _) { out is none or io.exists returned false }
  claim before steps.advise_in_steps(_, _, _, _, _) { out is none or io.exists returned false }
  claim if out is none { io.save_new never called }

  (planned, field_text) = read_show(script, field) catch e { return report_error(2, e.message) }
  if out is some(path) {
    is_taken = io.exists(path) catch e { return report_error(3, e.unquoted()) }
    if is_taken { return report_error(2, io.error(path, :exists).unquoted()) }
  }

  broadcast = Broadcast(planned.cues, options.sync_every.micros())
  tolerance = options.tolerance.micros()
  advice = with Field = Processes(options.timeout) {
    match step {
      none => trimming.advise(planned, broadcast, options.jobs, tolerance)
      some(size) => steps.advise_in_steps(planned, broadcast, options.jobs, tolerance, size)
    } catch _ {
      return report_error(3, "the dry run was interrupted")
    }
  }

  if out is some(path) {
    trimmed = show.with_trims(field_text, advice.map(one => one.trim)) catch _ {
      panic("the field was read once already")
    }

    io.save_new(path, trimmed) catch e {
      return report_error(3, "the field wasn't written: {e.unquoted()}")
    }
  }

  report = TrimReport(planned, advice)
  io.write_stdout(report.text()) catch e {
    return report_error(3, "the report is incomplete: {e.unquoted()}")
  }

  if report.passes { 0 } else { 1 }
}

fn simulate_module(hardware: Hardware) {
  var module = Simulator(hardware)
  io.with_stdout(add => io.each_stdin_line(line => {
    message = protocol.parse_message(line) else fail BadInput { message: "a line isn't a message" }
    replies = module.receive(message) catch refusal { fail BadInput { message: refusal.message } }
    for reply in replies { add(reply.line()) }
  }))

  if not module.is_disarmed() { fail BadInput { message: "the input ended before `disarm`" } }
}

fn run_module(hardware: Hardware) -> u8 {
  simulate_module(hardware) catch e {
    return match e {
      BadInput(bad) => report_error(2, bad.message)
      io.Error(reason) => report_error(3, reason.unquoted())
    }
  }

  0
}

fn main() -> u8 {
  claim every check(_, _, _) returned exit_code { result == exit_code }
  claim not cli.read<Command> returned :check(_, _, _) or check called
  claim every trim(_, _, _, _, _) returned exit_code { result == exit_code }
  claim not cli.read<Command> returned :trim(_, _, _, _) or trim called

  command = cli.read<Command>("dryrun") catch e { return cli.report(e) }
  match command {
    :check(script, field, options) => check(script, field, options)
    :trim(script, field, options, extra) =>
      trim(script, field, options, extra.step.map(step => Step(step.micros())), extra.out?.path())
    :module(hardware) => run_module(hardware)
  }
}
