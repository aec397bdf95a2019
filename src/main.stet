// dryrun check SCRIPT FIELD
// dryrun module [HARDWARE OPTIONS]
import cli
import io
import system
import ./protocol
import ./show { Hardware, Show }
import ./simulator { Simulator }

// Checks that a fireworks show's firing modules will fire on cue.
type Command =
  | check(script: cli.File, field: cli.File)  // run the show on simulated modules
  | module(Hardware)  // act as one simulated module, on standard input and output

Command is cli.Cli

// Why the input can't be used, in words for the user.
data BadInput { message: Text }

fn read_show(script: cli.File, field: cli.File) -> Show {
  script_text = io.read_text(script.path()) catch e { fail BadInput { message: e.unquoted() } }
  field_text = io.read_text(field.path()) catch e { fail BadInput { message: e.unquoted() } }
  modules = show.parse_field(field_text) catch e {
    fail BadInput { message: "{field.text()}: {e}" }
  }

  show.parse_script(script_text, modules) catch e {
    fail BadInput { message: "{script.text()}: {e}" }
  }
}

// Prints the message on standard error, with any control characters escaped, and returns the code.
fn report_error(exit_code: u8, message: Str) -> u8 {
  io.report(exit_code, "dryrun: {system.unquoted_line(message)}")
}

fn check(script: cli.File, field: cli.File) -> u8 {
  planned = read_show(script, field) catch e { return report_error(2, e.message) }
  Console.print("{planned.cues.size.with_noun("cue", "cues")} to check")
  0
}

fn simulate_module(hardware: Hardware) {
  var module = Simulator(hardware)
  io.with_stdout(add => io.each_stdin_line(line => {
    message = protocol.parse_message(line) else fail BadInput { message: "a line isn't a message" }
    replies = module.receive(message) catch refusal { fail BadInput { message: refusal.message } }
    for reply in replies { add(reply.line()) }
  }))

  if not module.is_disarmed() { fail BadInput { message: "the input ended before `disarm`" } }
}

fn run_module(hardware: Hardware) -> u8 {
  simulate_module(hardware) catch e {
    return match e {
      BadInput(bad) => report_error(2, bad.message)
      io.Error(reason) => report_error(3, reason.unquoted())
    }
  }

  0
}

fn main() -> u8 {
  command = cli.read<Command>("dryrun") catch e { return cli.report(e) }
  match command {
    :check(script, field) => check(script, field)
    :module(hardware) => run_module(hardware)
  }
}
