// These tests run the real main on a simulated machine.
import server/scenarios { CommandResult, run_command }

fn with_files(script: Str, field: Str, scene: fn()) {
  scenarios.run(main, autostart: false, files: [("script", script), ("field", field)], scene)
}

const one_cue: Str = "cue,module,time_s\n1,north,1.5\n"

test "a show is read" with scenarios {
  with_files(one_cue, "module\nnorth\n", () => {
    expect run_command("check script field") == CommandResult { stdout: "1 cue to check\n" }
  })
}

test "a file that can't be used is named" with scenarios {
  with_files(one_cue, "module\nsouth\n", () => {
    expect run_command("check script field") == CommandResult {
      exit_code: 2,
      stderr: "dryrun: script: line 2: module north isn't in the field\n",
    }

    expect run_command("check field script") == CommandResult {
      exit_code: 2,
      stderr: "dryrun: script: there's no such column as \"cue\"\n",
    }

    expect run_command("check script x")
      == CommandResult { exit_code: 2, stderr: "dryrun: x: no such file or folder\n" }
  })
}

test "a module answers on standard output" with scenarios {
  with_files("", "", () => {
    input = "arm 0\ncue 0 0 500000\nsync 0\nsync 1000000\ndisarm\n"
    expect run_command("module --offset-ms -2 --drift-ppm 50", input: input)
      == CommandResult { stdout: "sync 0 -2000\nfire 0 498000\nsync 1000000 998050\n" }
  })
}

test "a module refuses input that's damaged, out of order or cut short" with scenarios {
  (input, message) = each(
    ("arm\n", "a line isn't a message"),
    ("cue 0 0 5\n", "a message came while the module wasn't armed"),
    ("arm 0\ncue 0 0 5", "the input ended before `disarm`"),
  )
  with_files("", "", () => {
    expect run_command("module", input: input)
      == CommandResult { exit_code: 2, stderr: "dryrun: {message}\n" }
  })
}
