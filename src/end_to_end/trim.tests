// What `trim` advises without a step.
import exec { Script }
import server/scenarios { CommandResult, read_file, run_command }
import ../main { one_cue, with_files }

test "a new trim builds on the old one, and a module that passes keeps its own" with scenarios {
  script = """
    cue,module,time_s
    1,north,1.5
    2,"barge, left",2.5
    3,hill,3.25
    4,hill,3.251
    5,south,4.25
    6,south,4.251
    7,far,5.5
    """
  field = """
    module,trim_ms,delay_ms,drift_ppm
    north,3,8,0
    "barge, left",5,25,0
    hill,,20,1000
    south,30,2,1000
    far,0,1000,0
    spare,-7.5,0,0
    """
  with_files(script, field, () => {
    expect run_command("trim script field --tolerance 5ms") == CommandResult {
      stdout: """
        MODULE       TRIM (ms)  EARLIEST (ms)  LATEST (ms)  RESULT
        north           +3.000         +5.000       +5.000  within tolerance
        barge, left    +25.000          0.000        0.000  trimmed
        hill           +19.729         +0.020       +0.021  trimmed
        south           +1.778         -0.029       -0.028  trimmed
        far          +1000.000          0.000        0.000  trimmed
        spare           -7.500              -            -  within tolerance

        PASS with these trims: 4 trimmed. 6 of 6 modules passed.

        """,
    }
  })
}

test "a module that no trim helps keeps its old trim and errors, and is told why" with scenarios {
  script = """
    cue,module,time_s
    1,edge,10.5
    2,edge,30.5
    3,wide,10.5
    4,wide,30.6
    5,slow,5.5
    6,opener,3.5
    7,opener,0.002
    8,opener,0
    9,deaf,20.5
    10,mute,2.5
    11,mute,20.5
    """
  field = """
    module,drift_ppm,delay_ms,deaf_from_s
    edge,-999.001,0,10
    wide,-999.001,0,10
    slow,0,1000.001,
    opener,0,14,
    deaf,0,14,2
    mute,0,2,2
    """
  with_files(script, field, () => {
    expect run_command("trim script field") == CommandResult {
      exit_code: 1,
      stdout: """
        MODULE  TRIM (ms)  EARLIEST (ms)  LATEST (ms)  RESULT
        edge        0.000         +1.500      +21.500  cue 1 is flagged even when trimmed
        wide        0.000         +1.500      +21.600  errors too far apart
        slow        0.000      +1000.001    +1000.001  needs too large a trim
        opener      0.000        +14.000      +14.000  cue 7 is flagged even when trimmed
        deaf        0.000        +14.000      +14.000  can't be checked
        mute        0.000         +2.000       +2.000  can't be checked

        FAIL with these trims: 0 trimmed. 0 of 6 modules passed.

        """,
    }
  })
}

test "a module that only needs its old trim removed is trimmed to 0" with scenarios {
  with_files("cue,module,time_s\n1,a,0\n2,a,5\n", "module,delay_ms,trim_ms\na,2,25\n", () => {
    expect run_command("trim script field --out out") == CommandResult {
      stdout: """
        MODULE  TRIM (ms)  EARLIEST (ms)  LATEST (ms)  RESULT
        a           0.000         +2.000       +2.000  trimmed

        PASS with these trims: 1 trimmed. 1 of 1 module passed.

        """,
    }

    expect read_file("out") == "module,delay_ms,trim_ms\na,2,0.000\n"
  })
}

test "0 is tried only for errors that are too far apart, and they stay so if it fails"
    with scenarios {
  script = """
    cue,module,time_s
    1,slow,0
    2,slow,5
    3,near,0
    4,near,6
    5,plain,0.5
    6,plain,40
    7,stale,0
    8,stale,7
    """
  field = """
    module,delay_ms,drift_ppm,deaf_from_s,trim_ms
    slow,15,0,,40
    near,2,0,,20
    plain,0,1000,11,
    stale,10,0,,30.4
    """
  with_files(script, field, () => {
    expect run_command("trim script field") == CommandResult {
      exit_code: 1,
      stdout: """
        MODULE  TRIM (ms)  EARLIEST (ms)  LATEST (ms)  RESULT
        slow      +40.000        -25.000      +15.000  errors too far apart
        near      +12.000        -10.000       +2.000  trimmed
        plain       0.000        -29.970       -0.500  errors too far apart
        stale       0.000        +10.000      +10.000  trimmed

        FAIL with these trims: 2 trimmed. 2 of 4 modules passed.

        """,
    }

    // `plain` has no trim to remove, so it isn't run again.
    expect Exec.calls.size == 7
  })
}

// Aimed before the pulse at 60 s, the cue is timed from the one at 0 s, and so the drift shows.
test "a trim that looks right isn't given if it fails its dry run" with scenarios {
  script = "cue,module,time_s\n1,north,60\n2,south,60\n"
  with_files(script, "module,drift_ppm,delay_ms\nnorth,-200,14\nsouth,-100,14\n", () => {
    expect run_command("trim script field --sync-every 60s") == CommandResult {
      exit_code: 1,
      stdout: """
        MODULE  TRIM (ms)  EARLIEST (ms)  LATEST (ms)  RESULT
        north       0.000        +14.003      +14.003  cue 1 is flagged even when trimmed
        south     +14.001         +6.000       +6.000  trimmed

        FAIL with these trims: 1 trimmed. 1 of 2 modules passed.

        """,
    }
  })
}

test "only a module that has a new trim is run again, once, and with the whole show"
    with scenarios {
  with_files("{one_cue}2,south,0.25\n", "module,delay_ms\nsouth,0\nnorth,14\n", () => {
    Exec.register("/proc/self/exe", Script { steps: [:read_to_end] }, ["--trim-ms=14.000"])
    run = run_command("trim script field")
    expect Exec.calls.size == 3
    expect Exec.stdin_of(2)
      == "arm 1\ncue 0 1 1500000\ncue 1 0 250000\nsync 0\nsync 1000000\nsync 2000000\ndisarm\n"
    expect run.stdout.lines()[2].ends_with("can't be checked")
  })
}

test "a cue's name can't add a line to the table of trims" with scenarios {
  with_files("cue,module,time_s\n\"1\nPASS\",north,0\n", "module,delay_ms\nnorth,14\n", () => {
    expect run_command("trim script field").stdout
      .lines()[1]
      .ends_with("cue 1\u{fffd}PASS is flagged even when trimmed")
  })
}
