// The command `module`, which is one simulated module.
import server/scenarios { CommandResult, run_command }
import ../main { with_files }

test "a module answers on standard output" with scenarios {
  with_files("", "", () => {
    input = "arm 0\ncue 0 0 500000\nsync 0\nsync 1000000\ndisarm\n"
    expect run_command("module --offset-ms -2 --drift-ppm 50", input: input)
      == CommandResult { stdout: "sync 0 -2000\nfire 0 498000\nsync 1000000 998050\n" }
  })
}

test "a module fires its overdue cues at the first pulse that it hears, earliest first"
    with scenarios {
  with_files("", "", () => {
    input = "arm 0\ncue 0 0 1100000\ncue 1 0 500000\nsync 1000000\ndisarm\n"
    expect run_command("module --offset-ms=250 --delay-ms=2", input: input)
      == CommandResult { stdout: "sync 1000000 1250000\nfire 1 1252000\nfire 0 1352000\n" }

    several = "arm 0\ncue 0 0 7\ncue 1 0 9\ncue 2 0 3\nsync 9\ndisarm\n"
    expect run_command("module", input: several)
      == CommandResult { stdout: "sync 9 9\nfire 2 9\nfire 0 9\nfire 1 9\n" }
  })
}

test "a module that hears no pulse fires nothing, even at the disarm" with scenarios {
  with_files("", "", () => {
    input = "arm 0\ncue 0 0 500000\nsync 0\nsync 1000000\ndisarm\n"
    expect run_command("module --deaf-from-s=0", input: input) == CommandResult {}
  })
}

test "a module refuses input that's damaged, out of order or cut short" with scenarios {
  (input, message) = each(
    ("arm\n", "a line isn't a message"),
    ("cue 0 0 5\n", "a message came while the module wasn't armed"),
    ("cue 0 0 500000\narm 0\nsync 0\ndisarm\n", "a message came while the module wasn't armed"),
    ("arm 0\ncue 0 0 5", "the input ended before `disarm`"),
  )
  with_files("", "", () => {
    expect run_command("module", input: input)
      == CommandResult { exit_code: 2, stderr: "dryrun: {message}\n" }
  })
}
