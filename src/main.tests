// Runs the real main on a simulated machine. The tests here are of the options and the files that
// it accepts, and those of each command are in end_to_end/.
import exec
import server/scenarios { CommandResult, read_file, run_command }

pub fn with_files(script: Str, field: Str, scene: fn()) {
  files: [(Str, [u8])] = [("script", script), ("field", field)]
  scenarios.run(main, autostart: false, files: files, other_programs: _ => main(), scene)
}

pub const one_cue: Str = "cue,module,time_s\n1,north,1.5\n"
pub const late_field: Str = "module,delay_ms\nnorth,14\n"

// What a module with a perfect clock answers to the first two pulses.
pub const pulses: Text = "sync 0 0\nsync 1000000 1000000\n"

test "an option that's out of range starts no module" with scenarios {
  option = each("--tolerance=-1us", "--sync-every=0s", "--jobs=0", "--timeout=0s")
  with_files(one_cue, "module\nnorth\n", () => {
    run = run_command("{each("check", "trim")} script field {option}")
    expect run.exit_code == 2 and run.stderr.contains(option.cut('=').0)
    expect Exec.calls.is_empty()
  })
}

test "a file that can't be used is named" with scenarios {
  with_files(one_cue, "module\nsouth\n", () => {
    expect run_command("check script field") == CommandResult {
      exit_code: 2,
      stderr: "dryrun: script: line 2: module north isn't in the field\n",
    }

    expect run_command("check field script") == CommandResult {
      exit_code: 2,
      stderr: "dryrun: script: there's no such column as \"cue\"\n",
    }

    expect run_command(each("check script x", "check x field"))
      == CommandResult { exit_code: 2, stderr: "dryrun: x: no such file or folder\n" }
  })
}

test "a script whose ditto marks join two rows is refused, and nothing is run or written"
    with scenarios {
  (script, line) = each(
    ("cue,module,time_s,effect\n1,a,5,red peony\n2,a,6,\"\n3,b,7,\"\n", 3),
    ("cue,module,effect,time_s\r\n1,a,red peony,5\r\n2,a,willow,6\r\n3,a,\",7\r\n4,b,\",8\r\n", 4),
    ("cue,module,time_s,\"\n1,a,5,\"\n2,a,6,comet\n", 1),
  )
  with_files(script, "module,delay_ms\na,2\nb,500\n", () => {
    expect run_command(each("check script field", "trim script field --out out")) == CommandResult {
      exit_code: 2,
      stderr: "dryrun: script: line {line}: a cell has both a line break and a comma, "
        + "so a stray quote may have joined rows\n",
    }

    expect Exec.calls.is_empty() and read_file("out") is none
  })
}

test "a script's cell may have a line break, a comma or a quote" with scenarios {
  script = """
    cue,module,time_s,effect
    1,a,5,"red peony
    wide fan"
    2,a,6,"red, white"
    3,b,7,"3"" palm"
    """
  with_files(script, "module,delay_ms\na,2\nb,500\n", () => {
    expect run_command("check script field") == CommandResult {
      exit_code: 1,
      stdout: """
        MODULE  PULSES  OFFSET (ms)  DRIFT (ppm)  CUES  RESULT
        a          9/9        0.000          0.0     2  within tolerance
        b          9/9        0.000          0.0     1  1 flagged

        Flagged:
        MODULE  CUE  SCRIPTED (s)  CORRECTED (s)  ERROR (ms)
        b       3        7.000000       7.500000    +500.000

        FAIL: 2 cues within 10 ms, 1 flagged, 0 not checked. 1 of 2 modules passed.

        """,
    }
  })
}

test "a script may have a byte-order mark, capitals, spaces and blank lines" with scenarios {
  script = "\u{feff}Cue, Module ,TIME_S\r\n1, south ,2.5\r\n\r\n1,north,1.5\r\n2,south,0.5"
  field = "module,offset_ms,delay_ms\nnorth,-40,2.5\nspare,7,500\nsouth,0,2.501\n"
  with_files(script, field, () => {
    expect run_command("check script field --tolerance 2500us --jobs 1") == CommandResult {
      exit_code: 1,
      stdout: """
        MODULE  PULSES  OFFSET (ms)  DRIFT (ppm)  CUES  RESULT
        north      4/4      -40.000          0.0     1  within tolerance
        spare      4/4       +7.000          0.0     0  within tolerance
        south      4/4        0.000          0.0     2  2 flagged

        Flagged:
        MODULE  CUE  SCRIPTED (s)  CORRECTED (s)  ERROR (ms)
        south   1        2.500000       2.502501      +2.501
        south   2        0.500000       0.502501      +2.501

        FAIL: 1 cue within 2.5 ms, 2 flagged, 0 not checked. 2 of 3 modules passed.

        """,
    }
  })
}

test "a field with a misspelled column isn't trimmed" with scenarios {
  with_files("cue,module,time_s\n1,a,5\n", "module,drift_pmm\na,40\n", () => {
    expect run_command("trim script field") == CommandResult {
      exit_code: 2,
      stderr: "dryrun: field: there's no such column as \"drift_pmm\"\n",
    }
  })
}

test "a trim that's out of range starts no module" with scenarios {
  with_files("cue,module,time_s\n1,north,2\n", "module,trim_ms\nnorth,-1000.001\n", () => {
    run = run_command("{each("check", "trim")} script field")
    expect run.exit_code == 2 and run.stdout.is_empty() and run.stderr.contains("trim_ms")
    expect Exec.calls.is_empty()
  })
}
