// What `trim --step` advises.
import exec
import server/scenarios { CommandResult, read_file, run_command }
import ../main { late_field, one_cue, with_files }

test "--step rounds the trims in the table and in the written field" with scenarios {
  script = "cue,module,time_s\n1,north,5\n2,barge,6.5\n3,hill,12\n4,barge,20\n"
  field = "module,delay_ms\nnorth,3.2\nbarge,25.039\nhill,11.978\n"
  with_files(script, field, () => {
    expect run_command("trim script field --step 1ms --out dialled.csv") == CommandResult {
      stdout: """
        MODULE  TRIM (ms)  EARLIEST (ms)  LATEST (ms)  RESULT
        north       0.000         +3.200       +3.200  within tolerance
        barge     +25.000         +0.039       +0.039  trimmed
        hill      +12.000         -0.022       -0.022  trimmed

        PASS with these trims: 2 trimmed. 3 of 3 modules passed.

        """,
    }

    expect run_command("check script dialled.csv") == CommandResult {
      stdout: """
        MODULE  PULSES  OFFSET (ms)  DRIFT (ppm)  CUES  RESULT
        north    22/22        0.000          0.0     1  within tolerance
        barge    22/22        0.000          0.0     2  within tolerance
        hill     22/22        0.000          0.0     1  within tolerance

        PASS: 4 cues within 10 ms, 0 flagged, 0 not checked. 3 of 3 modules passed.

        """,
    }

    expect read_file("dialled.csv")
      == "module,delay_ms,trim_ms\nnorth,3.2,0.000\nbarge,25.039,25.000\nhill,11.978,12.000\n"
  })
}

test "half a step goes toward zero, and rounding an old trim isn't trimming" with scenarios {
  script = "cue,module,time_s\n1,a,5\n2,b,6\n3,c,7\n4,d,8\n5,e,9\n"
  field = "module,delay_ms,trim_ms\na,17.5,\nb,17.501,\nc,0,-2.5\nd,0,-2.501\ne,12,11.978\n"
  with_files(script, field, () => {
    expect run_command("trim script field --step 5ms") == CommandResult {
      stdout: """
        MODULE  TRIM (ms)  EARLIEST (ms)  LATEST (ms)  RESULT
        a         +15.000         +2.500       +2.500  trimmed
        b         +20.000         -2.499       -2.499  trimmed
        c           0.000          0.000        0.000  within tolerance
        d          -5.000         +5.000       +5.000  within tolerance
        e         +10.000         +2.000       +2.000  within tolerance

        PASS with these trims: 2 trimmed. 5 of 5 modules passed.

        """,
    }
  })
}

test "an old trim is rounded and measured again, whatever the result" with scenarios {
  script = "cue,module,time_s\n1,east,5\n2,hill,10\n3,hill,100\n4,opener,0\n5,fast,60\n"
  field = """
    module,drift_ppm,delay_ms,loss_percent,deaf_from_s,trim_ms
    east,0,0,100,,7.6
    hill,500,0,0,41,1.1
    opener,0,15,0,,2.2
    fast,500,0,0,31,
    """
  with_files(script, field, () => {
    expect run_command("trim script field --step 250us") == CommandResult {
      exit_code: 1,
      stdout: """
        MODULE  TRIM (ms)  EARLIEST (ms)  LATEST (ms)  RESULT
        east       +7.500              -            -  can't be checked
        hill       +1.000        -30.985       -1.499  errors too far apart
        opener     +2.250        +15.000      +15.000  cue 4 is flagged even when trimmed
        fast      -15.000          0.000        0.000  trimmed

        FAIL with these trims: 1 trimmed. 1 of 4 modules passed.

        """,
    }
  })
}

test "a trim is too large or not before it's rounded, and stays in range" with scenarios {
  script = "cue,module,time_s\n1,a,5\n2,b,6\n3,c,7\n4,d,8\n"
  field = """
    module,delay_ms,loss_percent,trim_ms
    a,999,0,
    b,1000.4,0,
    c,998,0,1000
    d,0,100,-1000
    """
  with_files(script, field, () => {
    expect run_command("trim script field --step 7ms") == CommandResult {
      exit_code: 1,
      stdout: """
        MODULE  TRIM (ms)  EARLIEST (ms)  LATEST (ms)  RESULT
        a        +994.000         +5.000       +5.000  trimmed
        b           0.000      +1000.400    +1000.400  needs too large a trim
        c        +994.000         +4.000       +4.000  within tolerance
        d        -994.000              -            -  can't be checked

        FAIL with these trims: 1 trimmed. 2 of 4 modules passed.

        """,
    }
  })
}

test "a step that's out of range or too fine starts no module, and check takes none"
    with scenarios {
  (command, step) = each(
    ("trim", "0ms"),
    ("trim", "-1ms"),
    ("trim", "1001ms"),
    ("trim", "1000001us"),
    ("trim", "1500ns"),
    ("trim", "5"),
    ("check", "1ms"),
  )
  with_files(one_cue, late_field, () => {
    run = run_command("{command} script field --step {step}")
    expect run.exit_code == 2 and run.stdout.is_empty() and run.stderr.contains("--step")
    expect Exec.calls.is_empty()
  })
}

test "a step may be as small as 1us, or as large as 1s" with scenarios {
  (step, trim) = each(("1us", "+999.999"), ("1s", "+1000.000"))
  with_files(one_cue, "module,delay_ms\nnorth,999.999\n", () => {
    run = run_command("trim script field --step {step}")
    expect run.exit_code == 0 and run.stdout.lines()[1].words().get(1) == trim
  })
}

// With its old trim rounded to 15 ms, `a` would pass too.
test "rounding doesn't change the result of a module whose advised trim still passes"
    with scenarios {
  script = "cue,module,time_s\n1,a,5\n2,b,6\n"
  field = "module,delay_ms,trim_ms\na,24,13\nb,22,12.6\n"
  with_files(script, field, () => {
    expect run_command("trim script field --step 5ms") == CommandResult {
      stdout: """
        MODULE  TRIM (ms)  EARLIEST (ms)  LATEST (ms)  RESULT
        a         +25.000         -1.000       -1.000  trimmed
        b         +15.000         +7.000       +7.000  within tolerance

        PASS with these trims: 1 trimmed. 2 of 2 modules passed.

        """,
    }
  })
}

test "a module that passes without a step, but not with it, is told so" with scenarios {
  script = "cue,module,time_s\n1,a,5\n2,b,6\n3,c,7\n4,d,0\n5,e,0\n6,e,8\n"
  field = "module,delay_ms,trim_ms\na,12,12\nb,37,\nc,24,\nd,15,\ne,6,14\n"
  with_files(script, field, () => {
    expect run_command("trim script field --step 25ms") == CommandResult {
      exit_code: 1,
      stdout: """
        MODULE  TRIM (ms)  EARLIEST (ms)  LATEST (ms)  RESULT
        a           0.000        +12.000      +12.000  fails once its trim is rounded
        b           0.000        +37.000      +37.000  fails once its trim is rounded
        c         +25.000         -1.000       -1.000  trimmed
        d           0.000        +15.000      +15.000  cue 4 is flagged even when trimmed
        e           0.000         +6.000       +6.000  trimmed

        FAIL with these trims: 2 trimmed. 2 of 5 modules passed.

        """,
    }
  })
}

test "a new trim that fails once it's rounded isn't given" with scenarios {
  script = "cue,module,time_s\n1,a,5\n2,b,6\n"
  field = "module,delay_ms,trim_ms\na,17.5,\nb,17.5,4.2\n"
  with_files(script, field, () => {
    expect run_command("trim script field --step 5ms --tolerance 2ms --out out") == CommandResult {
      exit_code: 1,
      stdout: """
        MODULE  TRIM (ms)  EARLIEST (ms)  LATEST (ms)  RESULT
        a           0.000        +17.500      +17.500  fails once its trim is rounded
        b          +5.000        +12.500      +12.500  fails once its trim is rounded

        FAIL with these trims: 0 trimmed. 0 of 2 modules passed.

        """,
    }

    expect run_command("check script out --tolerance 2ms").stdout
      .ends_with(" 0 of 2 modules passed.\n")
  })
}

test "a module that fails once its old trim is rounded is trimmed, if it can be" with scenarios {
  script = "cue,module,time_s\n1,a,5\n2,b,6\n3,c,7\n"
  field = "module,delay_ms,trim_ms\na,5.5,3.5\nb,3.5,3.5\nc,1001,1000\n"
  with_files(script, field, () => {
    expect run_command("trim script field --step 7ms --tolerance 2ms --out out") == CommandResult {
      exit_code: 1,
      stdout: """
        MODULE  TRIM (ms)  EARLIEST (ms)  LATEST (ms)  RESULT
        a          +7.000         -1.500       -1.500  trimmed
        b           0.000         +3.500       +3.500  fails once its trim is rounded
        c        +994.000         +7.000       +7.000  fails once its trim is rounded

        FAIL with these trims: 1 trimmed. 1 of 3 modules passed.

        """,
    }

    expect run_command("check script out --tolerance 2ms").stdout
      .ends_with(" 1 of 3 modules passed.\n")
  })
}

// Without a step, `a` needs too large a trim, and `b` has its errors too far apart.
test "a module that passes once its old trim is rounded is counted, but isn't trimmed"
    with scenarios {
  script = "cue,module,time_s\n1,a,5\n2,b,0.04\n3,b,6\n"
  field = "module,delay_ms,trim_ms\na,1005,994\nb,45,62\n"
  with_files(script, field, () => {
    expect run_command("trim script field --step 50ms --out out") == CommandResult {
      stdout: """
        MODULE  TRIM (ms)  EARLIEST (ms)  LATEST (ms)  RESULT
        a       +1000.000         +5.000       +5.000  within tolerance
        b         +50.000         -5.000       +5.000  within tolerance

        PASS with these trims: 0 trimmed. 2 of 2 modules passed.

        """,
    }

    expect run_command("check script out --tolerance 10ms").stdout
      .ends_with(" 2 of 2 modules passed.\n")
  })
}

// Without a step, `a` is within tolerance, `b` is trimmed to 14.5 ms, and `c` fails its trial.
test "0 is tried for errors that are too far apart once the old trim is rounded" with scenarios {
  script = "cue,module,time_s\n1,a,0\n2,a,5\n3,b,0\n4,b,6\n5,c,0\n6,c,7\n"
  field = "module,delay_ms,trim_ms\na,6,14\nb,6,17\nc,15,13\n"
  with_files(script, field, () => {
    expect run_command("trim script field --step 25ms") == CommandResult {
      exit_code: 1,
      stdout: """
        MODULE  TRIM (ms)  EARLIEST (ms)  LATEST (ms)  RESULT
        a           0.000         +6.000       +6.000  trimmed
        b           0.000         +6.000       +6.000  trimmed
        c         +25.000        -10.000      +15.000  cue 5 is flagged even when trimmed

        FAIL with these trims: 2 trimmed. 2 of 3 modules passed.

        """,
    }
  })
}

// Without a step, each has a cue that's flagged even when trimmed.
test "a module whose new trim failed still tries 0, if rounding spreads its errors too far"
    with scenarios {
  script = "cue,module,time_s\n1,a,0.005\n2,a,60.015\n3,b,0\n4,b,7\n"
  field = "module,drift_ppm,delay_ms,trim_ms\na,-200,2,31\nb,0,15,13\n"
  with_files(script, field, () => {
    expect run_command("trim script field --sync-every 60s --step 20ms") == CommandResult {
      exit_code: 1,
      stdout: """
        MODULE  TRIM (ms)  EARLIEST (ms)  LATEST (ms)  RESULT
        a           0.000         +2.001       +2.003  trimmed
        b         +20.000         -5.000      +15.000  cue 3 is flagged even when trimmed

        FAIL with these trims: 1 trimmed. 1 of 2 modules passed.

        """,
    }
  })
}

// Each module is named for its result without a step.
test "whatever a module fails with, it's within tolerance if its old trim passes once it's rounded"
    with scenarios {
  script = """
    cue,module,time_s
    1,large,5
    2,apart,0.01
    3,apart,6
    4,flagged,0
    5,flagged,60.02
    6,flagged,10
    """
  field = "module,drift_ppm,delay_ms,trim_ms\nlarge,0,1005,994\napart,0,16,34\nflagged,200,10,-7\n"
  with_files(script, field, () => {
    expect run_command("trim script field --sync-every 60s --step 25ms") == CommandResult {
      stdout: """
        MODULE   TRIM (ms)  EARLIEST (ms)  LATEST (ms)  RESULT
        large    +1000.000         +5.000       +5.000  within tolerance
        apart      +25.000         -9.000       +6.000  within tolerance
        flagged      0.000         +7.998       +9.998  within tolerance

        PASS with these trims: 0 trimmed. 3 of 3 modules passed.

        """,
    }
  })
}

test "where no dry run is left to try 0, trimming the written field again gets there"
    with scenarios {
  with_files("cue,module,time_s\n1,a,0\n2,a,5\n", "module,delay_ms,trim_ms\na,0,19\n", () => {
    expect run_command("trim script field --step 12ms --out out") == CommandResult {
      exit_code: 1,
      stdout: """
        MODULE  TRIM (ms)  EARLIEST (ms)  LATEST (ms)  RESULT
        a         +24.000        -24.000        0.000  fails once its trim is rounded

        FAIL with these trims: 0 trimmed. 0 of 1 module passed.

        """,
    }

    expect read_file("out") == "module,delay_ms,trim_ms\na,0,24.000\n"
    expect run_command("trim script out --step 12ms") == CommandResult {
      stdout: """
        MODULE  TRIM (ms)  EARLIEST (ms)  LATEST (ms)  RESULT
        a           0.000          0.000        0.000  trimmed

        PASS with these trims: 1 trimmed. 1 of 1 module passed.

        """,
    }
  })
}

test "only a module whose trim was changed by rounding is run again" with scenarios {
  field = "module,delay_ms,trim_ms\nnorth,14,\nsouth,0,2\neast,0,2.2\n"
  with_files(one_cue, field, () => {
    expect run_command("trim script field --step 1ms").exit_code == 0
    expect Exec.calls.size == 5
  })
}
