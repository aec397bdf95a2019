// The field that `trim --out` writes.
import exec { Script }
import tasks
import server/scenarios { CommandResult, main_host, read_file, run_command, write_file }
import ../main { late_field, one_cue, with_files }

const trimmed_field: Str = "module,delay_ms,trim_ms\nnorth,14,14.000\n"

test "the written field is ready to check, and isn't written over" with scenarios {
  script = """
    cue,module,time_s,effect
    1,north,2.0,opening comets
    2,south,2.0,opening comets
    3,barge,14.25,red peony
    4,hill,31.5,"gold willow, slow"
    5,east,47.125,crossette fan
    6,north,88.0,blue ring
    7,barge,121.75,silver palm
    8,hill,176.4,finale brocade
    9,south,178.0,finale salutes
    """
  field = """
    module,offset_ms,drift_ppm,jitter_ms,delay_ms,loss_percent,deaf_from_s
    north,250,40,0.2,2,0,
    south,-1200,-25,0.2,2,20,
    barge,40,10,0.2,14,5,
    hill,3,120,0.2,2,0,60
    east,0,0,0.2,2,0,0.5
    """
  with_files(script, field, () => {
    expect run_command("trim script field --out trimmed.csv") == CommandResult {
      exit_code: 1,
      stdout: """
        MODULE  TRIM (ms)  EARLIEST (ms)  LATEST (ms)  RESULT
        north       0.000         +1.790       +1.915  within tolerance
        south       0.000         +1.816       +1.847  within tolerance
        barge     +13.889         -0.056       +0.056  trimmed
        hill       -5.159         -7.061       +7.059  trimmed
        east        0.000              -            -  can't be checked

        FAIL with these trims: 2 trimmed. 4 of 5 modules passed.

        """,
    }

    expect run_command("check script trimmed.csv") == CommandResult {
      exit_code: 1,
      stdout: """
        MODULE   PULSES  OFFSET (ms)  DRIFT (ppm)  CUES  RESULT
        north   180/180     +250.012        +39.8     2  within tolerance
        south   150/180    -1199.989        -25.1     2  within tolerance
        barge   172/180      +40.009         +9.9     2  within tolerance
        hill     60/180       +3.015       +119.8     2  within tolerance
        east      1/180            -            -     1  unestimated

        Not checked:
        MODULE  CUE  SCRIPTED (s)  REASON
        east    5       47.125000  module unestimated

        FAIL: 8 cues within 10 ms, 0 flagged, 1 not checked. 4 of 5 modules passed.

        """,
    }

    expect run_command("trim script field --out trimmed.csv")
      == CommandResult { exit_code: 2, stderr: "dryrun: trimmed.csv: it already exists\n" }
    expect read_file("trimmed.csv") == """
      module,offset_ms,drift_ppm,jitter_ms,delay_ms,loss_percent,deaf_from_s,trim_ms
      north,250,40,0.2,2,0,,0.000
      south,-1200,-25,0.2,2,20,,0.000
      barge,40,10,0.2,14,5,,13.889
      hill,3,120,0.2,2,0,60,-5.159
      east,0,0,0.2,2,0,0.5,0.000
      """
  })
}

test "--out refuses an input or a folder before any module starts" with scenarios {
  name = each("script", "field", "./field", ".")
  with_files(one_cue, late_field, () => {
    run = run_command("trim script field --out {name}")
    expect run.exit_code == 2 and run.stdout.is_empty() and run.stderr.contains("{name}: ")
    expect Exec.calls.is_empty()
    expect read_file("script") == one_cue and read_file("field") == late_field
  })
}

test "a file that appears while the modules run is left alone" with scenarios {
  with_files(one_cue, "module\nnorth\n", () => {
    Exec.register("/proc/self/exe", Script { steps: [:sleep(10s)] })
    running = scenarios.start_command("trim script field --out out")
    scenarios.wait(5s)
    write_file("out", "mine")
    expect running.wait_for_exit(1m) == 3
    expect read_file("out") == "mine"
  })
}

test "of two runs that write one file at once, one does and the other fails" with scenarios {
  with_files(one_cue, late_field, () => {
    runs = simulate(only: [], () => tasks.map(["10ms", "20ms"], tolerance => {
      run_command("trim script field --out out --tolerance {tolerance}")
    }))

    expect runs.count(run => run.exit_code == 0) == 1
    expect runs.count(run => run.stderr.ends_with("out: it already exists\n")) == 1
    trim = if runs[0].exit_code == 0 { "14.000" } else { "0.000" }
    expect read_file("out") == "module,delay_ms,trim_ms\nnorth,14,{trim}\n"
  })
}

test "a field that can't be written leaves no file, and no table" with scenarios {
  (name, free_bytes) = each(("missing/out", 1000), ("field/out", 1000), ("out", 0), ("out", 10))
  with_files(one_cue, late_field, () => {
    main_host().edit_disk(disk => disk.free_bytes = free_bytes)
    run = run_command("trim script field --out {name}")
    expect run.exit_code == 3 and run.stdout.is_empty() and run.stderr.contains(name)
    main_host().edit_disk(disk => expect disk.files.size == 2)
  })
}

test "whatever fails, the written field is whole or missing, and its trim was tried"
    with scenarios {
  with_files(one_cue, late_field, () => {
    run = simulate(() => run_command("trim script field --out out --timeout 5s"))
    untrimmed = "module,delay_ms,trim_ms\nnorth,14,0.000\n"
    written = read_file("out")
    expect run.exit_code != 101
    expect written is none or written == trimmed_field or written == untrimmed
    if run.exit_code == 0 {
      expect written == trimmed_field and run.stdout.contains("\nPASS ")
    }

    if run.exit_code == 1 {
      expect written == untrimmed and run.stdout.contains("\nFAIL ")
    }

    expect read_file("field") == late_field
  })
}
