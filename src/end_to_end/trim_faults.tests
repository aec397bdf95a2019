// What `trim` says when a module's process goes wrong, in any of its dry runs.
import exec { Script }
import server/scenarios { CommandResult, run_command }
import ../main { one_cue, pulses, with_files }
import ./output { module_row }

test "a module that goes wrong in its trial isn't trimmed, and the others still are"
    with scenarios {
  on_time = "{pulses}fire 0 1500000\n"
  (trial, fault) = each(
    (Script { runnable: false }, "couldn't be started (not a program)"),
    (Script { steps: [:stdout(on_time)], code: 101 }, "exited with code 101"),
    (Script { steps: [:stdout(on_time), :sleep(30s)] }, "timed out"),
  )

  with_files("{one_cue}2,south,1.5\n", "module,delay_ms\nnorth,14\nsouth,20\n", () => {
    Exec.register("/proc/self/exe", trial, ["--trim-ms=14.000"])
    expect run_command("trim script field --timeout 5s") == CommandResult {
      exit_code: 1,
      stdout: """
        MODULE  TRIM (ms)  EARLIEST (ms)  LATEST (ms)  RESULT
        north       0.000        +14.000      +14.000  can't be checked, {fault}
        south     +20.000          0.000        0.000  trimmed

        FAIL with these trims: 1 trimmed. 1 of 2 modules passed.

        """,
    }
  })
}

test "trim names a module's fault, and says no more of one that's deaf" with scenarios {
  with_files("{one_cue}2,south,1.5\n", "module,loss_percent\nnorth,0\nsouth,100\n", () => {
    Exec.spawn.answer_next(:failed(:too_many))
    rows = run_command("trim script field").stdout.lines()
    expect rows[1].ends_with("-  can't be checked, couldn't be started (too many files are open)")
    expect rows[2].ends_with("-  can't be checked")
  })
}

test "a module that goes wrong with any of its trims can't be checked" with scenarios {
  (hardware, bad_trim, row) = each(
    ("3,2.2", "2.200", "+2.000 +1.000 +1.000"),
    ("3,2.2", "2.000", "+2.000 - -"),
    ("1500,2.2", "2.000", "+2.000 - -"),
    ("12.3,2.2", "12.300", "+2.000 +10.300 +10.300"),
    ("11.7,1.6", "12.000", "+2.000 +9.700 +9.700"),
  )
  with_files(one_cue, "module,delay_ms,trim_ms\nnorth,{hardware}\n", () => {
    Exec.register("/proc/self/exe", Script { code: 101 }, ["--trim-ms={bad_trim}"])
    run = run_command("trim script field --step 1ms")
    expect run.exit_code == 1
    expect module_row(run.stdout, 0) == "north {row} can't be checked, exited with code 101"
  })
}

// What a module's process does. One that's silent can't be checked, but has no fault.
type Conduct = works | is_silent | crashes

// Each module's delay, and the trims that it may be run with, from its old one on. The first fails
// once its new trim is rounded, the second once its old one is, and the others go on to try 0.
const routes: List<(Text, List<Text>)> = [
  ("17.500", ["4.200", "17.500", "15.000", "5.000"]),
  ("4.400", ["2.500", "0.000", "5.000"]),
  ("1.000", ["42.000", "0.000", "40.000"]),
  ("1.001", ["2.600", "5.000", "0.000"]),
]

// Each crash has its own exit code, which tells whose it was and in which dry run.
test "a result names its own module's first fault, in whichever dry run, and no other" (
  conducts: [[Conduct; 4]; 4],
  has_step: Bool,
) with scenarios {
  script = "cue,module,time_s\n1,m0,1\n2,m1,1\n3,m2,0\n4,m2,1\n5,m3,0\n6,m3,1\n"
  var field = "module,delay_ms,trim_ms\n"
  for module, (delay, trims) in routes { field += "m{module},{delay},{trims[0]}\n" }

  with_files(script, field, () => {
    var crashes = List<(Int, List<Text>, Int)>()
    for module, (delay, trims) in routes {
      for n, trim in trims {
        if conducts[module][n] is :works { continue }
        code = if conducts[module][n] is :crashes { 10 * module + n + 1 } else { 0 }
        arguments: List<Text> = ["--delay-ms={delay}", "--trim-ms={trim}"]
        Exec.register("/proc/self/exe", Script { code }, arguments)
        if code != 0 { crashes.push((module, arguments, code)) }
      }
    }

    run = run_command(
      "trim script field --tolerance 2ms{if has_step { " --step 5ms" } else { "" }}"
    )
    var first_codes = Map<Int, Int>()
    for call in Exec.calls {
      for (module, arguments, code) in crashes {
        if arguments.all(one => call.has(one)) { _ = first_codes.get_or_insert(module, code) }
      }
    }

    for module, row in run.stdout.lines()[1..5] {
      if first_codes.get(module) is some(code) {
        expect row.ends_with("  can't be checked, exited with code {code}")
      } else {
        expect not row.contains(",")
      }
    }
  })
}
