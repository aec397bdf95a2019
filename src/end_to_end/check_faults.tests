// What `check` says when a module's process goes wrong.
import exec { Script }
import server/scenarios { run_command }
import ../main { one_cue, pulses, with_files }

test "a process that goes wrong fails the show, and the others are still checked" with scenarios {
  (script, outcome) = each(
    (Script { runnable: false }, "unestimated, couldn't be started (not a program)"),
    (Script { steps: [:stdout(pulses), :sleep(1h)] }, "1 not checked, timed out"),
    (Script { steps: [:stdout("{pulses}fire 0 1500000\n")], code: 101 }, "exited with code 101"),
    (Script { steps: [:stdout("{pulses}fire 0 1500000\nhello\n")] }, "gave a bad reply"),
    (Script { steps: [:stdout("{pulses}fire 0 15")] }, "1 not checked, gave a bad reply"),
    (Script { steps: [:stdout("{pulses}fire 0 1500000\nf")] }, "gave a bad reply"),
    (Script { steps: [:stdout("{pulses}fire 0 1500000\n"), :sleep(1h)] }, "timed out"),
    (Script { steps: [:stdout("sync 0 0\nsync 0 5\nfire 0 1500000\n")] }, "unestimated"),
  )

  with_files("{one_cue}2,south,1\n", "module,loss_percent\nnorth,7\nsouth,0\n", () => {
    Exec.register("/proc/self/exe", script, ["--loss-percent=7"])
    run = run_command("check script field --timeout 5s")
    expect run.exit_code == 1
    expect run.stdout.lines()[1].ends_with("1  {outcome}")
    expect run.stdout.lines()[2].ends_with("1  within tolerance")
  })
}

test "a module may take as long as --timeout says, and no longer" with scenarios {
  (timeout, outcome) = each(("29s", "timed out"), ("31s", "within tolerance"))
  with_files(one_cue, "module\nnorth\n", () => {
    steps: List<exec.ScriptStep> = [:stdout("{pulses}fire 0 1500000\n"), :sleep(30s)]
    Exec.register("/proc/self/exe", Script { steps })
    run = run_command("check script field --timeout {timeout}")
    expect run.stdout.lines()[1].ends_with("1  {outcome}")
  })
}

test "a module that's killed by a signal fails the show, though its answers were good"
    with scenarios {
  with_files(one_cue, "module\nnorth\n", () => {
    Exec.wait.answer_next(:killed(9))
    run = run_command("check script field")
    expect run.exit_code == 1
    expect run.stdout.lines()[1].ends_with("1  was killed by signal 9")
    expect run.stdout.contains("FAIL: 1 cue within 10 ms, 0 flagged, 0 not checked. 0 of 1 module")
  })
}

test "a module that the system refuses to start is reported with the reason" with scenarios {
  with_files("{one_cue}2,south,1\n", "module\nnorth\nsouth\n", () => {
    Exec.spawn.answer_next(:failed(:too_many))
    run = run_command("check script field")
    expect run.exit_code == 1
    expect run.stdout.lines()[1]
      .ends_with("1  unestimated, couldn't be started (too many files are open)")
    expect run.stdout.lines()[2].ends_with("1  within tolerance")
  })
}

test "whatever fails, a late cue is never passed and the check doesn't crash" with scenarios {
  with_files("{one_cue}2,south,1\n", "module,delay_ms\nnorth,0\nsouth,11\n", () => {
    run = simulate(() => run_command("check script field --timeout 5s"))
    expect run.exit_code != 0 and run.exit_code != 101
    expect not run.stdout.contains("PASS")
    if run.exit_code == 1 {
      expect not run.stdout.lines()[2].ends_with("within tolerance")
      expect run.stdout.contains("\nFAIL: ")
    }
  })
}

test "a reply may arrive in pieces" with scenarios {
  with_files(one_cue, "module\nnorth\n", () => {
    steps: List<exec.ScriptStep> = [
      :stdout("{pulses}fire 0 15"),
      :sleep(1s),
      :stdout("00"),
      :sleep(1s),
      :stdout("000\n"),
    ]
    Exec.register("/proc/self/exe", Script { steps })
    expect run_command("check script field --tolerance 0s").exit_code == 0
  })
}
