// What `check` says of modules whose processes work.
import exec { Script }
import server/scenarios { CommandResult, run_command, write_file }
import ../main { one_cue, with_files }
import ../units { Seconds }
import ./output { module_row, rows_of }

test "a module that's far out and drifting passes once it's corrected" with scenarios {
  with_files(one_cue, "module,offset_ms,drift_ppm\nnorth,-60000,200\n", () => {
    expect run_command("check script field") == CommandResult {
      stdout: """
        MODULE  PULSES  OFFSET (ms)  DRIFT (ppm)  CUES  RESULT
        north      3/3   -60000.000       +200.0     1  within tolerance

        PASS: 1 cue within 10 ms, 0 flagged, 0 not checked. 1 of 1 module passed.

        """,
    }
  })
}

test "jitter within the tolerance passes, even if it's more than the time between pulses"
    with scenarios {
  var script = "cue,module,time_s\n"
  for cue in 1..=40 { script += "{cue},north,{Seconds.units(cue * 50_000)}\n" }
  with_files(script, "module,jitter_ms\nnorth,8\n", () => {
    run = run_command("check script field --sync-every 1ms")
    expect run.stdout.ends_with(
      "\nPASS: 40 cues within 10 ms, 0 flagged, 0 not checked. 1 of 1 module passed.\n"
    )
  })
}

test "a module whose clock has stopped is unestimated, though it hears every pulse" with scenarios {
  with_files(one_cue, "module,drift_ppm\nnorth,-1000000\n", () => {
    run = run_command("check script field")
    expect run.exit_code == 1
    expect module_row(run.stdout, 0) == "north 3/3 - - 1 unestimated, clock didn't advance"
  })
}

test "a stopped clock is named as such with just two pulses" with scenarios {
  script = "cue,module,time_s\n1,north,0.5\n"
  with_files(script, "module,drift_ppm\nnorth,-1000000\n", () => {
    expect run_command("check script field") == CommandResult {
      exit_code: 1,
      stdout: """
        MODULE  PULSES  OFFSET (ms)  DRIFT (ppm)  CUES  RESULT
        north      2/2            -            -     1  unestimated, clock didn't advance

        Not checked:
        MODULE  CUE  SCRIPTED (s)  REASON
        north   1        0.500000  module unestimated

        FAIL: 0 cues within 10 ms, 0 flagged, 1 not checked. 0 of 1 module passed.

        """,
    }
  })
}

// In the 100 s after the first pulse, the clock gains 20 ms, so it gets to each cue before the
// next.
test "a fast clock fires early, even if the cue is at a pulse or just after one" with scenarios {
  script = "cue,module,time_s\n1,north,99.999\n2,north,100\n3,north,100.005\n"
  with_files(script, "module,drift_ppm\nnorth,200\n", () => {
    expect rows_of(run_command("check script field --sync-every 100s").stdout, "Flagged") == [
      "north 1 99.999000 99.979004 -19.996",
      "north 2 100.000000 99.980004 -19.996",
      "north 3 100.005000 99.985003 -19.997",
    ]
  })
}

// This cue would fire 17.898 ms early, but the jitter hides that.
test "two pulses don't pass a cue that's three minutes later" with scenarios {
  script = "cue,module,time_s\n1,north,180\n"
  with_files(script, "module,drift_ppm,jitter_ms,deaf_from_s\nnorth,100,0.2,2\n", () => {
    expect run_command("check script field") == CommandResult {
      exit_code: 1,
      stdout: """
        MODULE  PULSES  OFFSET (ms)  DRIFT (ppm)  CUES  RESULT
        north    2/182       +0.099        -32.0     1  1 not checked

        Not checked:
        MODULE  CUE  SCRIPTED (s)  REASON
        north   1      180.000000  too long after its last pulse

        FAIL: 0 cues within 10 ms, 0 flagged, 1 not checked. 0 of 1 module passed.

        """,
    }
  })
}

test "a cue exactly three spans after the last pulse is checked, and a later one isn't"
    with scenarios {
  script = "cue,module,time_s\n1,north,4\n2,south,4.000001\n"
  with_files(script, "module,deaf_from_s\nnorth,2\nsouth,2\n", () => {
    expect run_command("check script field") == CommandResult {
      exit_code: 1,
      stdout: """
        MODULE  PULSES  OFFSET (ms)  DRIFT (ppm)  CUES  RESULT
        north      2/6        0.000          0.0     1  within tolerance
        south      2/6        0.000          0.0     1  1 not checked

        Not checked:
        MODULE  CUE  SCRIPTED (s)  REASON
        south   2        4.000001  too long after its last pulse

        FAIL: 1 cue within 10 ms, 0 flagged, 1 not checked. 1 of 2 modules passed.

        """,
    }
  })
}

test "a cue that's out of reach is still flagged if it's outside the tolerance" with scenarios {
  script = "cue,module,time_s\n3,hill,200\n2,hill,60\n1,hill,40\n"
  with_files(script, "module,offset_ms,drift_ppm,deaf_from_s\nhill,250,100,11\n", () => {
    expect run_command("check script field") == CommandResult {
      exit_code: 1,
      stdout: """
        MODULE  PULSES  OFFSET (ms)  DRIFT (ppm)  CUES  RESULT
        hill    11/202     +250.000       +100.0     3  1 flagged, 1 not checked

        Flagged:
        MODULE  CUE  SCRIPTED (s)  CORRECTED (s)  ERROR (ms)
        hill    3      200.000000     199.981002     -18.998

        Not checked:
        MODULE  CUE  SCRIPTED (s)  REASON
        hill    2       60.000000  too long after its last pulse

        FAIL: 1 cue within 10 ms, 1 flagged, 1 not checked. 0 of 1 module passed.

        """,
    }
  })
}

// It hears the pulses at 1 s and 3 s.
test "a span starts at the first pulse that the module heard" with scenarios {
  script = "cue,module,time_s\n1,north,9\n2,north,9.5\n"
  with_files(script, "module,loss_percent,deaf_from_s\nnorth,70,4\n", () => {
    expect run_command("check script field") == CommandResult {
      exit_code: 1,
      stdout: """
        MODULE  PULSES  OFFSET (ms)  DRIFT (ppm)  CUES  RESULT
        north     2/11        0.000          0.0     2  1 not checked

        Not checked:
        MODULE  CUE  SCRIPTED (s)  REASON
        north   2        9.500000  too long after its last pulse

        FAIL: 1 cue within 10 ms, 0 flagged, 1 not checked. 0 of 1 module passed.

        """,
    }
  })
}

// It hears the pulses at 1 s and 3 s.
test "a cue that's due before its module has heard a pulse is late" with scenarios {
  script = "cue,module,time_s\n1,north,0.5\n2,north,0.995\n3,north,3.5\n"
  with_files(script, "module,loss_percent\nnorth,70\n", () => {
    expect run_command("check script field") == CommandResult {
      exit_code: 1,
      stdout: """
        MODULE  PULSES  OFFSET (ms)  DRIFT (ppm)  CUES  RESULT
        north      2/5        0.000          0.0     3  1 flagged

        Flagged:
        MODULE  CUE  SCRIPTED (s)  CORRECTED (s)  ERROR (ms)
        north   1        0.500000       1.000000    +500.000

        FAIL: 2 cues within 10 ms, 1 flagged, 0 not checked. 0 of 1 module passed.

        """,
    }
  })
}

test "running again repeats a module's luck, and moving its row changes it" with scenarios {
  script = "cue,module,time_s\n1,a,0.5\n2,b,5\n3,c,6\n"
  with_files(script, "module,loss_percent\na,20\nb,0\nc,0\n", () => {
    run = run_command("check script field")
    expect run.exit_code == 0 and run_command("check script field") == run

    write_file("moved", "module,loss_percent\nb,0\nc,0\na,20\n")
    expect rows_of(run_command("check script moved").stdout, "Flagged")
      == ["a 1 0.500000 1.000000 +500.000"]
  })
}

test "a module that hears no pulse is unestimated, and has no fault" with scenarios {
  with_files(one_cue, "module,loss_percent\nnorth,100\n", () => {
    expect module_row(run_command("check script field").stdout, 0) == "north 0/3 - - 1 unestimated"
  })
}

test "a trim moves the firing, but errors and reach go by the scripted time" with scenarios {
  script = """
    cue,module,time_s
    1,north,0
    2,north,5
    3,barge,5
    4,south,6.5
    5,hill,7.5
    6,east,9.9
    7,west,4
    8,west,4.2
    """
  field = """
    module,delay_ms,deaf_from_s,trim_ms
    north,14,,14
    barge,14,,14
    south,2,,
    hill,2,,12.001
    east,0,,-1000
    west,500,2,500
    """
  with_files(script, field, () => {
    expect run_command("check script field") == CommandResult {
      exit_code: 1,
      stdout: """
        MODULE  PULSES  OFFSET (ms)  DRIFT (ppm)  CUES  RESULT
        north    11/11        0.000          0.0     2  1 flagged
        barge    11/11        0.000          0.0     1  within tolerance
        south    11/11        0.000          0.0     1  within tolerance
        hill     11/11        0.000          0.0     1  1 flagged
        east     11/11        0.000          0.0     1  1 flagged
        west      2/11        0.000          0.0     2  1 not checked

        Flagged:
        MODULE  CUE  SCRIPTED (s)  CORRECTED (s)  ERROR (ms)
        north   1        0.000000       0.014000     +14.000
        hill    5        7.500000       7.489999     -10.001
        east    6        9.900000      10.900000   +1000.000

        Not checked:
        MODULE  CUE  SCRIPTED (s)  REASON
        west    8        4.200000  too long after its last pulse

        FAIL: 4 cues within 10 ms, 3 flagged, 1 not checked. 2 of 6 modules passed.

        """,
    }
  })
}

test "each process is sent its arming message, the script, the pulses and a disarm" with scenarios {
  field = each("module\nnorth\nsouth\n", "module,trim_ms\nnorth,-1000\nsouth,1000\n")
  with_files("{one_cue}1,south,0.25\n", field, () => {
    for _ in 0..2 {
      Exec.register_once("/proc/self/exe", Script { steps: [:read_to_end] })
    }

    expect run_command("check script field --sync-every 2s").exit_code == 1
    expect Exec.calls.size == 2
    for module in 0..2 {
      expect Exec.stdin_of(module)
        == "arm {module}\ncue 0 0 1500000\ncue 1 1 250000\nsync 0\nsync 2000000\ndisarm\n"
    }
  })
}
