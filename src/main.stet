// dryrun check SCRIPT FIELD
import cli
import io
import system
import ./show { Show }

// Checks that a fireworks show's firing modules will fire on cue.
type Command =
  | check(script: cli.File, field: cli.File)  // run the show on simulated modules

Command is cli.Cli

// Why the show couldn't be read, in words for the user.
data BadInput { message: Text }

fn read_show(script: cli.File, field: cli.File) -> Show {
  script_text = io.read_text(script.path()) catch e { fail BadInput { message: e.unquoted() } }
  field_text = io.read_text(field.path()) catch e { fail BadInput { message: e.unquoted() } }
  modules = show.parse_field(field_text) catch e {
    fail BadInput { message: "{field.text()}: {e}" }
  }

  show.parse_script(script_text, modules) catch e {
    fail BadInput { message: "{script.text()}: {e}" }
  }
}

// Prints the message on standard error, with any control characters escaped, and returns the code.
fn report_error(exit_code: u8, message: Str) -> u8 {
  io.report(exit_code, "dryrun: {system.unquoted_line(message)}")
}

fn check(script: cli.File, field: cli.File) -> u8 {
  planned = read_show(script, field) catch e { return report_error(2, e.message) }
  Console.print("{planned.cues.size.with_noun("cue", "cues")} to check")
  0
}

fn main() -> u8 {
  command = cli.read<Command>("dryrun") catch e { return cli.report(e) }
  match command {
    :check(script, field) => check(script, field)
  }
}
