// dryrun check SCRIPT FIELD [OPTIONS]
// dryrun module [HARDWARE OPTIONS]
import cli
import io
import system
import ./broadcast { Broadcast }
import ./processes { Processes }
import ./protocol
import ./rehearsal { Field, Jobs }
import ./report { Report }
import ./show { Hardware, Show }
import ./simulator { Simulator }
import ./units { max_micros }

// Checks that a fireworks show's firing modules will fire on cue.
type Command =
  | check(script: cli.File, field: cli.File, Options)  // run the show on simulated modules
  | module(Hardware)  // act as one simulated module, on standard input and output

Command is cli.Cli

data Options is cli.Cli {
  tolerance: Duration = 10ms,  // how far from its scripted time a cue may fire
  sync_every: Duration = 1s,   // the show time between sync pulses
  jobs: Jobs = 64,             // how many modules to run at once
  timeout: Duration = 60s,     // how long a module's process may take
}
  where tolerance >= 0s, "--tolerance can't be negative",
    1 <= sync_every.micros() <= max_micros, "--sync-every must be from 1us to 1000000000s",
    timeout > 0s, "--timeout must be more than 0s"

// Why the input can't be used, in words for the user.
data BadInput { message: Text }

fn read_show(script: cli.File, field: cli.File) -> Show {
  script_text = io.read_text(script.path()) catch e { fail BadInput { message: e.unquoted() } }
  field_text = io.read_text(field.path()) catch e { fail BadInput { message: e.unquoted() } }
  modules = show.parse_field(field_text) catch e {
    fail BadInput { message: "{field.text()}: {e}" }
  }

  show.parse_script(script_text, modules) catch e {
    fail BadInput { message: "{script.text()}: {e}" }
  }
}

// Prints the message on standard error, with any control characters escaped, and returns the code.
fn report_error(exit_code: u8, message: Str) -> u8 {
  io.report(exit_code, "dryrun: {system.unquoted_line(message)}")
}

fn check(script: cli.File, field: cli.File, options: Options) -> u8 {
  planned = read_show(script, field) catch e { return report_error(2, e.message) }
  broadcast = Broadcast(planned.cues, options.sync_every.micros())
  answers = with Field = Processes(options.timeout) {
    rehearsal.rehearse(planned.modules, broadcast, options.jobs) catch _ {
      return report_error(3, "the dry run was interrupted")
    }
  }

  report = Report(planned, answers, broadcast.pulses(), options.tolerance.micros())
  io.write_stdout(report.text()) catch e {
    return report_error(3, "the report is incomplete: {e.unquoted()}")
  }

  if report.passes { 0 } else { 1 }
}

fn simulate_module(hardware: Hardware) {
  var module = Simulator(hardware)
  io.with_stdout(add => io.each_stdin_line(line => {
    message = protocol.parse_message(line) else fail BadInput { message: "a line isn't a message" }
    replies = module.receive(message) catch refusal { fail BadInput { message: refusal.message } }
    for reply in replies { add(reply.line()) }
  }))

  if not module.is_disarmed() { fail BadInput { message: "the input ended before `disarm`" } }
}

fn run_module(hardware: Hardware) -> u8 {
  simulate_module(hardware) catch e {
    return match e {
      BadInput(bad) => report_error(2, bad.message)
      io.Error(reason) => report_error(3, reason.unquoted())
    }
  }

  0
}

fn main() -> u8 {
  command = cli.read<Command>("dryrun") catch e { return cli.report(e) }
  match command {
    :check(script, field, options) => check(script, field, options)
    :module(hardware) => run_module(hardware)
  }
}
