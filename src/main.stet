// dryrun check SCRIPT FIELD [OPTIONS]
// dryrun trim SCRIPT FIELD [OPTIONS] [--step TIME] [--out FILE]
// dryrun module [HARDWARE OPTIONS]
import children { Children }
import cli
import exec
import io
import system
import ./answers { Answers }
import ./broadcast { Broadcast }
import ./processes { Processes }
import ./protocol
import ./rehearsal { Field, Jobs }
import ./report { Report }
import ./show { Hardware, Show }
import ./simulator { Simulator }
import ./steps { Step }
import ./trim_report { TrimReport }
import ./trimming { Advice }
import ./units { max_micros }

// Nothing reaches a module except by way of the claims on `rehearse`.
claim never uses Field.send except [rehearsal.rehearse]
claim never uses Children.send except [Field.send]

// The only way that it writes is one that can't replace a file. All that it starts is itself.
claim never uses files except [files.read, io.save_new, exec.start]

// Checks that a fireworks show's firing modules will fire on cue.
type Command =
  | check(script: cli.File, field: cli.File, Options)  // run the show on simulated modules
  // find trims for modules that are off
  | trim(script: cli.File, field: cli.File, Options, TrimOptions)
  | module(Hardware)  // act as one simulated module, on standard input and output

Command is cli.Cli

data Options is cli.Cli {
  tolerance: Duration = 10ms,  // how far from its scripted time a cue may fire
  sync_every: Duration = 1s,   // the show time between sync pulses
  jobs: Jobs = 64,             // how many modules to run at once
  timeout: Duration = 60s,     // how long a module's process may take
}
  where tolerance >= 0s, "--tolerance can't be negative",
    1 <= sync_every.micros() <= max_micros, "--sync-every must be from 1us to 1000000000s",
    timeout > 0s, "--timeout must be more than 0s"

data TrimOptions {
  step: Duration?,  // round every trim to a multiple of this
  out: cli.File?,   // a new file in which to write the field with the trims
} where step is none or (step is some(size) and 1us <= size <= 1s), "--step must be from 1us to 1s"

TrimOptions is cli.Cli { out as "--out FILE" }

// These say why a command stopped short, in words for the user. main gives each its exit code.
data BadInput { message: Text }
data NotWritten { message: Text }

// Also returns the field's text, which couldn't be read again if it came from a pipe.
fn read_show(script: cli.File, field: cli.File) -> (Show, Text) {
  script_text = io.read_text(script.path()) catch e { fail BadInput { message: e.unquoted() } }
  field_text = io.read_text(field.path()) catch e { fail BadInput { message: e.unquoted() } }
  modules = show.parse_field(field_text) catch e {
    fail BadInput { message: "{field.text()}: {e}" }
  }

  planned = show.parse_script(script_text, modules) catch e {
    fail BadInput { message: "{script.text()}: {e}" }
  }

  (planned, field_text)
}

fn Options.broadcast(self, planned: Show) -> Broadcast {
  Broadcast(planned.cues, @sync_every.micros())
}

// Whether the show was run and judged as the options asked.
spec fn is_as_asked(
  planned: Show,
  options: Options,
  broadcast: Broadcast,
  jobs: Jobs,
  tolerance: Int,
) -> Bool {
  broadcast.cues == planned.cues
    and broadcast.interval == options.sync_every.micros()
    and jobs == options.jobs
    and tolerance == options.tolerance.micros()
}

// Prints a report, and returns the exit code for its verdict.
fn print_report(text: Str, passes: Bool) -> u8 {
  io.write_stdout(text) catch e {
    fail NotWritten { message: "the report is incomplete: {e.unquoted()}" }
  }

  if passes { 0 } else { 1 }
}

// Whether this text is all that was printed, and the exit code gives its verdict.
spec fn is_reported(text: Str, passes: Bool, exit_code: u8) -> Bool {
  io.printed() == text.bytes and exit_code == if passes { 0 } else { 1 }
}

// Whether these are the answers from a run of the whole show, as the options asked for it.
spec fn is_run_of(
  planned: Show,
  answers: [Answers],
  pulses: Size,
  tolerance: Int,
  options: Options,
) -> Bool {
  any rehearsal.rehearse(modules, broadcast, jobs, left_out) returned said {
    modules == planned.modules
      and left_out.is_empty()
      and is_as_asked(planned, options, broadcast, jobs, tolerance)
      and broadcast.pulses() == pulses
      and identical(said, answers)
  }
}

fn check(script: cli.File, field: cli.File, options: Options) -> u8 {
  // The exit code is the verdict of the report that was printed, on the show that was read.
  claim if succeeds {
    any Report.new(planned, answers, pulses, tolerance) returned report {
      read_show returned (planned, _)
        and is_run_of(planned, answers, pulses, tolerance, options)
        and any Report.text(shown) returned text {
          shown == report and is_reported(text, report.passes, result)
        }
    }
  }

  (planned, _) = read_show(script, field)
  broadcast = options.broadcast(planned)
  answers = with Field = Processes(options.timeout) {
    rehearsal.rehearse(planned.modules, broadcast, options.jobs)
  }

  report = Report(planned, answers, broadcast.pulses(), options.tolerance.micros())
  print_report(report.text(), report.passes)
}

// Where `--out` writes the field. Its name is tested first, so that no dry run is wasted.
type OutFile { path: Path }

fn OutFile.new(path: Path) -> OutFile {
  if io.exists(path) {
    fail BadInput { message: io.error(path, :exists).unquoted() }
  }

  OutFile { path }
}

fn OutFile.save(self, field_text: Str, advice: [Advice]) {
  trimmed = show.with_trims(field_text, advice.map(one => one.trim)) catch _ {
    panic("the field was read once already")
  }

  io.save_new(@path, trimmed) catch e {
    fail NotWritten { message: "the field wasn't written: {e.unquoted()}" }
  }
}

// Whether the field was saved with the trims that were advised.
spec fn is_saved(field_text: Str, advice: [Advice]) -> Bool {
  any show.with_trims(text, trims) returned trimmed {
    text == field_text
      and trims == advice.map(one => one.trim)
      and any io.save_new(_, contents) returned _ { contents == trimmed.bytes }
  }
}

// Whether this is the advice on the whole show, as the options asked for it.
spec fn is_advice_on(planned: Show, advice: [Advice], options: Options, step: Step?) -> Bool {
  if step is none {
    any trimming.advise(advised, broadcast, jobs, tolerance) returned given {
      advised == planned
        and is_as_asked(planned, options, broadcast, jobs, tolerance)
        and given == advice
    }
  } else {
    any steps.advise_in_steps(advised, broadcast, jobs, tolerance, size) returned given {
      advised == planned
        and is_as_asked(planned, options, broadcast, jobs, tolerance)
        and size == step
        and given == advice
    }
  }
}

fn trim(script: cli.File, field: cli.File, options: Options, step: Step?, out: Path?) -> u8 {
  // The exit code is the verdict of the table that was printed, on the show that was read, and any
  // file that was asked for has been saved with the table's trims.
  claim if succeeds {
    any TrimReport.new(planned, advice) returned report {
      (any read_show(_, _) returned (as_read, field_text) {
        as_read == planned and (out is none or is_saved(field_text, advice))
      })
        and is_advice_on(planned, advice, options, step)
        and any TrimReport.text(shown) returned text {
          shown == report and is_reported(text, report.passes, result)
        }
    }
  }

  // No module starts until the file's name was found to be free, and without one nothing is saved.
  claim before trimming.advise(_, _, _, _) { out is none or io.exists returned false }
  claim before steps.advise_in_steps(_, _, _, _, _) { out is none or io.exists returned false }
  claim if out is none { io.save_new never called }

  (planned, field_text) = read_show(script, field)
  out_file = out.map(path => OutFile(path))
  broadcast = options.broadcast(planned)
  tolerance = options.tolerance.micros()
  advice = with Field = Processes(options.timeout) {
    match step {
      none => trimming.advise(planned, broadcast, options.jobs, tolerance)
      some(size) => steps.advise_in_steps(planned, broadcast, options.jobs, tolerance, size)
    }
  }

  if out_file is some(file) { file.save(field_text, advice) }
  report = TrimReport(planned, advice)
  print_report(report.text(), report.passes)
}

fn simulate_module(hardware: Hardware) {
  var module = Simulator(hardware)
  io.with_stdout(add => io.each_stdin_line(line => {
    message = protocol.parse_message(line) else fail BadInput { message: "a line isn't a message" }
    replies = module.receive(message) catch refusal { fail BadInput { message: refusal.message } }
    for reply in replies { add(reply.line()) }
  }))

  if not module.is_disarmed() { fail BadInput { message: "the input ended before `disarm`" } }
}

// Prints the message on standard error, with any control characters escaped, and returns the code.
fn report_error(exit_code: u8, message: Str) -> u8 {
  io.report(exit_code, "dryrun: {system.unquoted_line(message)}")
}

fn main() -> u8 {
  // An exit code of 0 or 1 from `check` or `trim` is its verdict, and never a failure's.
  claim every check(_, _, _) returned exit_code { result == exit_code }
  claim not cli.read<Command> returned :check(_, _, _) or check called
  claim every trim(_, _, _, _, _) returned exit_code { result == exit_code }
  claim not cli.read<Command> returned :trim(_, _, _, _) or trim called
  claim if check failed or trim failed { result >= 2 }

  command = cli.read<Command>("dryrun") catch e { return cli.report(e) }
  match command {
    :check(script, field, options) => check(script, field, options)
    :trim(script, field, options, extra) =>
      trim(script, field, options, extra.step.map(step => Step(step.micros())), extra.out?.path())
    :module(hardware) => {
      simulate_module(hardware)
      0
    }
  } catch e {
    match e {
      BadInput(bad) => report_error(2, bad.message)
      NotWritten(lost) => report_error(3, lost.message)
      rehearsal.Interrupted(_) => report_error(3, "the dry run was interrupted")
      io.Error(reason) => report_error(3, reason.unquoted())
    }
  }
}
