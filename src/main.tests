// These tests run the real main on a simulated machine.
import exec { Script }
import random
import tasks
import server/scenarios { CommandResult, main_host, read_file, run_command, write_file }
import ./units { Millis, Seconds }

fn with_files(script: Str, field: Str, scene: fn()) {
  files: [(Str, [u8])] = [("script", script), ("field", field)]
  scenarios.run(main, autostart: false, files: files, other_programs: _ => main(), scene)
}

const one_cue: Str = "cue,module,time_s\n1,north,1.5\n"

test "a module that's far out and drifting passes once it's corrected" with scenarios {
  with_files(one_cue, "module,offset_ms,drift_ppm\nnorth,-60000,200\n", () => {
    expect run_command("check script field") == CommandResult {
      stdout: """
        MODULE  PULSES  OFFSET (ms)  DRIFT (ppm)  CUES  RESULT
        north      3/3   -60000.000       +200.0     1  within tolerance

        PASS: 1 cue within 10 ms, 0 flagged, 0 not checked. 1 of 1 module passed.

        """,
    }
  })
}

test "jitter within the tolerance passes, even if it's more than the time between pulses"
    with scenarios {
  var script = "cue,module,time_s\n"
  for cue in 1..=40 { script += "{cue},north,{Seconds.units(cue * 50_000)}\n" }
  with_files(script, "module,jitter_ms\nnorth,8\n", () => {
    run = run_command("check script field --sync-every 1ms")
    expect run.stdout.ends_with(
      "\nPASS: 40 cues within 10 ms, 0 flagged, 0 not checked. 1 of 1 module passed.\n"
    )
  })
}

test "a module whose clock has stopped is unestimated, though it hears every pulse" with scenarios {
  with_files(one_cue, "module,drift_ppm\nnorth,-1000000\n", () => {
    run = run_command("check script field")
    expect run.exit_code == 1
    expect run.stdout.lines()[1].words().list().join(" ")
      == "north 3/3 - - 1 unestimated, clock didn't advance"
  })
}

test "a stopped clock is named as such with just two pulses" with scenarios {
  script = "cue,module,time_s\n1,north,0.5\n"
  with_files(script, "module,drift_ppm\nnorth,-1000000\n", () => {
    expect run_command("check script field") == CommandResult {
      exit_code: 1,
      stdout: """
        MODULE  PULSES  OFFSET (ms)  DRIFT (ppm)  CUES  RESULT
        north      2/2            -            -     1  unestimated, clock didn't advance

        Not checked:
        MODULE  CUE  SCRIPTED (s)  REASON
        north   1        0.500000  module unestimated

        FAIL: 0 cues within 10 ms, 0 flagged, 1 not checked. 0 of 1 module passed.

        """,
    }
  })
}

// In the 100 s after the first pulse, the clock gains 20 ms, so it gets to each cue before the
// next.
test "a fast clock fires early, even if the cue is at a pulse or just after one" with scenarios {
  script = "cue,module,time_s\n1,north,99.999\n2,north,100\n3,north,100.005\n"
  with_files(script, "module,drift_ppm\nnorth,200\n", () => {
    expect rows_of(run_command("check script field --sync-every 100s").stdout, "Flagged") == [
      "north 1 99.999000 99.979004 -19.996",
      "north 2 100.000000 99.980004 -19.996",
      "north 3 100.005000 99.985003 -19.997",
    ]
  })
}

// This cue would fire 17.898 ms early, but the jitter hides that.
test "two pulses don't pass a cue that's three minutes later" with scenarios {
  script = "cue,module,time_s\n1,north,180\n"
  with_files(script, "module,drift_ppm,jitter_ms,deaf_from_s\nnorth,100,0.2,2\n", () => {
    expect run_command("check script field") == CommandResult {
      exit_code: 1,
      stdout: """
        MODULE  PULSES  OFFSET (ms)  DRIFT (ppm)  CUES  RESULT
        north    2/182       +0.099        -32.0     1  1 not checked

        Not checked:
        MODULE  CUE  SCRIPTED (s)  REASON
        north   1      180.000000  too long after its last pulse

        FAIL: 0 cues within 10 ms, 0 flagged, 1 not checked. 0 of 1 module passed.

        """,
    }
  })
}

test "a cue exactly three spans after the last pulse is checked, and a later one isn't"
    with scenarios {
  script = "cue,module,time_s\n1,north,4\n2,south,4.000001\n"
  with_files(script, "module,deaf_from_s\nnorth,2\nsouth,2\n", () => {
    expect run_command("check script field") == CommandResult {
      exit_code: 1,
      stdout: """
        MODULE  PULSES  OFFSET (ms)  DRIFT (ppm)  CUES  RESULT
        north      2/6        0.000          0.0     1  within tolerance
        south      2/6        0.000          0.0     1  1 not checked

        Not checked:
        MODULE  CUE  SCRIPTED (s)  REASON
        south   2        4.000001  too long after its last pulse

        FAIL: 1 cue within 10 ms, 0 flagged, 1 not checked. 1 of 2 modules passed.

        """,
    }
  })
}

test "a cue that's out of reach is still flagged if it's outside the tolerance" with scenarios {
  script = "cue,module,time_s\n3,hill,200\n2,hill,60\n1,hill,40\n"
  with_files(script, "module,offset_ms,drift_ppm,deaf_from_s\nhill,250,100,11\n", () => {
    expect run_command("check script field") == CommandResult {
      exit_code: 1,
      stdout: """
        MODULE  PULSES  OFFSET (ms)  DRIFT (ppm)  CUES  RESULT
        hill    11/202     +250.000       +100.0     3  1 flagged, 1 not checked

        Flagged:
        MODULE  CUE  SCRIPTED (s)  CORRECTED (s)  ERROR (ms)
        hill    3      200.000000     199.981002     -18.998

        Not checked:
        MODULE  CUE  SCRIPTED (s)  REASON
        hill    2       60.000000  too long after its last pulse

        FAIL: 1 cue within 10 ms, 1 flagged, 1 not checked. 0 of 1 module passed.

        """,
    }
  })
}

// It hears the pulses at 1 s and 3 s.
test "a span starts at the first pulse that the module heard" with scenarios {
  script = "cue,module,time_s\n1,north,9\n2,north,9.5\n"
  with_files(script, "module,loss_percent,deaf_from_s\nnorth,70,4\n", () => {
    expect run_command("check script field") == CommandResult {
      exit_code: 1,
      stdout: """
        MODULE  PULSES  OFFSET (ms)  DRIFT (ppm)  CUES  RESULT
        north     2/11        0.000          0.0     2  1 not checked

        Not checked:
        MODULE  CUE  SCRIPTED (s)  REASON
        north   2        9.500000  too long after its last pulse

        FAIL: 1 cue within 10 ms, 0 flagged, 1 not checked. 0 of 1 module passed.

        """,
    }
  })
}

// It hears the pulses at 1 s and 3 s.
test "a cue that's due before its module has heard a pulse is late" with scenarios {
  script = "cue,module,time_s\n1,north,0.5\n2,north,0.995\n3,north,3.5\n"
  with_files(script, "module,loss_percent\nnorth,70\n", () => {
    expect run_command("check script field") == CommandResult {
      exit_code: 1,
      stdout: """
        MODULE  PULSES  OFFSET (ms)  DRIFT (ppm)  CUES  RESULT
        north      2/5        0.000          0.0     3  1 flagged

        Flagged:
        MODULE  CUE  SCRIPTED (s)  CORRECTED (s)  ERROR (ms)
        north   1        0.500000       1.000000    +500.000

        FAIL: 2 cues within 10 ms, 1 flagged, 0 not checked. 0 of 1 module passed.

        """,
    }
  })
}

test "running again repeats a module's luck, and moving its row changes it" with scenarios {
  script = "cue,module,time_s\n1,a,0.5\n2,b,5\n3,c,6\n"
  with_files(script, "module,loss_percent\na,20\nb,0\nc,0\n", () => {
    run = run_command("check script field")
    expect run.exit_code == 0 and run_command("check script field") == run

    write_file("moved", "module,loss_percent\nb,0\nc,0\na,20\n")
    expect rows_of(run_command("check script moved").stdout, "Flagged")
      == ["a 1 0.500000 1.000000 +500.000"]
  })
}

test "a module that hears no pulse is unestimated, and has no fault" with scenarios {
  with_files(one_cue, "module,loss_percent\nnorth,100\n", () => {
    expect run_command("check script field").stdout.lines()[1].words().list().join(" ")
      == "north 0/3 - - 1 unestimated"
  })
}

test "a trim moves the firing, but errors and reach go by the scripted time" with scenarios {
  script = """
    cue,module,time_s
    1,north,0
    2,north,5
    3,barge,5
    4,south,6.5
    5,hill,7.5
    6,east,9.9
    7,west,4
    8,west,4.2
    """
  field = """
    module,delay_ms,deaf_from_s,trim_ms
    north,14,,14
    barge,14,,14
    south,2,,
    hill,2,,12.001
    east,0,,-1000
    west,500,2,500
    """
  with_files(script, field, () => {
    expect run_command("check script field") == CommandResult {
      exit_code: 1,
      stdout: """
        MODULE  PULSES  OFFSET (ms)  DRIFT (ppm)  CUES  RESULT
        north    11/11        0.000          0.0     2  1 flagged
        barge    11/11        0.000          0.0     1  within tolerance
        south    11/11        0.000          0.0     1  within tolerance
        hill     11/11        0.000          0.0     1  1 flagged
        east     11/11        0.000          0.0     1  1 flagged
        west      2/11        0.000          0.0     2  1 not checked

        Flagged:
        MODULE  CUE  SCRIPTED (s)  CORRECTED (s)  ERROR (ms)
        north   1        0.000000       0.014000     +14.000
        hill    5        7.500000       7.489999     -10.001
        east    6        9.900000      10.900000   +1000.000

        Not checked:
        MODULE  CUE  SCRIPTED (s)  REASON
        west    8        4.200000  too long after its last pulse

        FAIL: 4 cues within 10 ms, 3 flagged, 1 not checked. 2 of 6 modules passed.

        """,
    }
  })
}

test "each process is sent its arming message, the script, the pulses and a disarm" with scenarios {
  field = each("module\nnorth\nsouth\n", "module,trim_ms\nnorth,-1000\nsouth,1000\n")
  with_files("{one_cue}1,south,0.25\n", field, () => {
    for _ in 0..2 {
      Exec.register_once("/proc/self/exe", Script { steps: [:read_to_end] })
    }

    expect run_command("check script field --sync-every 2s").exit_code == 1
    expect Exec.calls.size == 2
    for module in 0..2 {
      expect Exec.stdin_of(module)
        == "arm {module}\ncue 0 0 1500000\ncue 1 1 250000\nsync 0\nsync 2000000\ndisarm\n"
    }
  })
}

type Few = Int where 0 <= it <= 3

// Returns the first two words of each row in a section of the report.
fn listed(output: Str, title: Str) -> List<Text> {
  (_, some(rest)) = output.cut_text("\n{title}:\n") else return []
  rest.cut_text("\n\n").0.lines()[1..].map(row => row.words().list()[..2].join(" "))
}

// Without drift or jitter, a cue is late by its module's delay, whatever the module's offset.
test "matches a simple model" (
  modules: [(i16, Few, Few); 4],
  cues: [(Few, Few); 6],
  tolerance: Few,
  jobs: Few,
) with scenarios {
  var field = "module,offset_ms,delay_ms,deaf_from_s\n", script = "cue,module,time_s\n"
  var flagged = List<Text>(), unchecked = List<Text>()
  for cue, (owner, time) in cues { script += "q{cue},m{owner},{time}\n" }
  for module, (offset, delay, deaf_from) in modules {
    field += "m{module},{offset},{delay},{deaf_from}\n"
    for cue, (owner, _) in cues {
      if owner != module { continue }
      if deaf_from < 2 {
        unchecked.push("m{module} q{cue}")
      } else if delay > tolerance {
        flagged.push("m{module} q{cue}")
      }
    }
  }

  passes = flagged.is_empty() and modules.all(module => module.2 >= 2)
  with_files(script, field, () => {
    run = run_command("check script field --tolerance {tolerance}ms --jobs {jobs + 1}")
    expect listed(run.stdout, "Flagged") == flagged
    expect listed(run.stdout, "Not checked") == unchecked
    expect run.exit_code == if passes { 0 } else { 1 }
  })
}

// A module's hardware. Its times are in microseconds, except `deaf_from_s`.
data Model {
  offset: i32,
  drift_ppm: i16,
  jitter: Jitter?,
  delay: u16,
  loss_percent: Loss,
  deaf_from_s: Second?,
  trim: TrimMicros?,
}

type Jitter = Int where 0 <= it <= 2_000_000  // Enough to put pulses out of order.
type TrimMicros = Int where -1_000_000 <= it <= 1_000_000
type Loss = Int where 0 <= it <= 100
type Second = Int where 0 <= it <= 11
type Micros = Int where 0 <= it <= 999_999
type Owner = Int where 0 <= it <= 2

const columns = [
  "offset_ms", "drift_ppm", "jitter_ms", "delay_ms", "loss_percent", "deaf_from_s", "trim_ms",
]

fn Model.cells(self) -> List<Text> {
  [
    Millis.units(@offset).text(),
    "{@drift_ppm}",
    Millis.units(@jitter else 0).text(),
    Millis.units(@delay).text(),
    "{@loss_percent}",
    @deaf_from_s.map(second => "{second}") else "",
    @trim.map(micros => Millis.units(micros).text()) else "",
  ]
}

// A module's usable pulses as (sent, heard), and the local time at which it fired each of its cues.
data Said { pulses: List<(Int, Int)> = [], fired: Map<Int, Int> = Map() }

// Its jitter and loss are random but repeatable, so this finds them by running it on its own.
fn Model.run_alone(self, input: Str) -> Said {
  var command = "module", said = Said {}
  for n, cell in @cells() {
    if not cell.is_empty() { command += " --{columns[n].replace("_", "-")}={cell}" }
  }

  for line in run_command(command, input: input).stdout.lines() {
    [_, key, local] =
      line.words().map(word => word.to_int() else 0) else panic("it has three words")
    if line.starts_with("fire") { said.fired[key] = local } else { said.pulses.push((key, local)) }
  }

  said
}

// Returns the cue's corrected time as a fraction, by the textbook formula for least squares.
fn Said.corrected(self, cue: Int) -> (i128, i128) {
  n = i128(@pulses.size)
  sum_x = @pulses.sum(pulse => i128(pulse.0))
  sum_y = @pulses.sum(pulse => i128(pulse.1))
  run = n * @pulses.sum(pulse => i128(pulse.0) * pulse.0) - sum_x * sum_x
  rise = n * @pulses.sum(pulse => i128(pulse.0) * pulse.1) - sum_x * sum_y
  (sum_x * rise + (n * @fired[cue] - sum_y) * run, n * rise)
}

// Whether the line through its pulses slopes upward.
fn Said.advances(self) -> Bool {
  @pulses.sum(((sent, heard)) => @pulses.sum(other => i128(sent - other.0) * (heard - other.1))) > 0
}

// Whether the time is more than three spans after its last pulse.
fn Said.is_out_of_reach(self, time: Int) -> Bool {
  (first, last) = (@pulses[0].0, @pulses[@pulses.size - 1].0)
  time - last > 3 * (last - first)
}

// Rounds to the nearest. A tie may go either way, so there it takes the report's side.
fn nearest(numerator: i128, denominator: i128, prefers: fn(Int) -> Bool) -> Int {
  above = Int((2 * numerator + denominator).floor_div(2 * denominator))
  is_tie = (2 * numerator + denominator) % (2 * denominator) == 0
  if is_tie and not prefers(above) { above - 1 } else { above }
}

// Returns each row of a section of the report, with single spaces between its words.
fn rows_of(output: Str, title: Str) -> List<Text> {
  (_, some(rest)) = output.cut_text("\n{title}:\n") else return []
  rest.cut_text("\n\n").0.lines()[1..].map(row => row.words().list().join(" "))
}

test "matches an exact model, with drift, jitter, loss and trims" (
  modules: [Model; 3],
  cues: [(Owner, Second, Micros); 5],
  tolerance: u16,
  gap: Owner,
  jobs: Owner,
) with scenarios {
  var field = "module,{columns.join(",")}\n", script = "cue,module,time_s\n", messages = ""
  for module, model in modules { field += "m{module},{model.cells().join(",")}\n" }
  times = cues.map(((_, second, micros)) => second * 1_000_000 + micros)
  for cue, (owner, _, _) in cues {
    script += "q{cue},m{owner},{Seconds.units(times[cue])}\n"
    messages += "cue {cue} {owner} {times[cue]}\n"
  }

  interval = (gap + 1) * 1_000_000
  var pulses_sent = 0
  while times.any(time => time >= (pulses_sent - 1) * interval) {
    messages += "sync {pulses_sent * interval}\n"
    pulses_sent += 1
  }

  with_files(script, field, () => {
    run = run_command(
      "check script field --tolerance {tolerance}us --sync-every {gap + 1}s --jobs {jobs + 1}"
    )
    shown = rows_of(run.stdout, "Flagged")
    var flagged = List<Text>(), unchecked = List<Text>(), passed = 0
    for module, model in modules {
      said = model.run_alone("arm {module}\n{messages}disarm\n")
      (flagged_before, unchecked_before) = (flagged.size, unchecked.size)
      for cue, (owner, _, _) in cues {
        if owner != module { continue }
        start = "m{module} q{cue} {Seconds.units(times[cue])}"
        if not said.advances() {
          unchecked.push("{start} module unestimated")
          continue
        }

        (numerator, denominator) = said.corrected(cue)
        shown_row = shown.first_where(row => row.starts_with(start))
        time = nearest(
          numerator,
          denominator,
          above => flagged_row(start, times[cue], above, tolerance) == shown_row,
        )
        if flagged_row(start, times[cue], time, tolerance) is some(row) {
          flagged.push(row)
        } else if said.is_out_of_reach(times[cue]) {
          unchecked.push("{start} too long after its last pulse")
        }
      }

      (off, unsure) = (flagged.size - flagged_before, unchecked.size - unchecked_before)
      outcome = if said.pulses.size < 2 {
        "unestimated"
      } else if not said.advances() {
        "unestimated, clock didn't advance"
      } else if off > 0 and unsure > 0 {
        "{off} flagged, {unsure} not checked"
      } else if off > 0 {
        "{off} flagged"
      } else if unsure > 0 {
        "{unsure} not checked"
      } else {
        "within tolerance"
      }

      if outcome == "within tolerance" { passed += 1 }
      row = run.stdout.lines()[1 + module].words().list()
      expect row[..2].join(" ") == "m{module} {said.pulses.size}/{pulses_sent}"
      expect row[4..].join(" ") == "{cues.count(cue => cue.0 == module)} {outcome}"

      // Without jitter, any two pulses give away the clock's true offset and drift.
      if said.pulses.size >= 2 and model.jitter is none {
        expect row[2].to_float() == F64(model.offset) / 1000.0
        expect row[3].to_float() == F64(model.drift_ppm)
      }
    }

    expect shown == flagged
    expect rows_of(run.stdout, "Not checked") == unchecked
    expect run.exit_code == if passed == 3 { 0 } else { 1 }

    verdict = if passed == 3 { "PASS" } else { "FAIL" }
    within = cues.size - flagged.size - unchecked.size
    limit = Millis.units(tolerance).text().without_trailing_zeros()
    expect run.stdout.ends_with(
      "\n{verdict}: {within.with_noun("cue", "cues")} within {limit} ms, {flagged.size} flagged, "
        + "{unchecked.size} not checked. {passed} of 3 modules passed.\n"
    )
  })
}

fn flagged_row(start: Str, scripted: Int, corrected: Int, tolerance: Int) -> Text? {
  error = corrected - scripted
  if error.abs() <= tolerance { return none }
  "{start} {Seconds.units(corrected)} {if error > 0 { "+" } else { "" }}{Millis.units(error)}"
}

const pulses: Text = "sync 0 0\nsync 1000000 1000000\n"

test "a process that goes wrong fails the show, and the others are still checked" with scenarios {
  (script, outcome) = each(
    (Script { runnable: false }, "unestimated, couldn't be started (not a program)"),
    (Script { steps: [:stdout(pulses), :sleep(1h)] }, "1 not checked, timed out"),
    (Script { steps: [:stdout("{pulses}fire 0 1500000\n")], code: 101 }, "exited with code 101"),
    (Script { steps: [:stdout("{pulses}fire 0 1500000\nhello\n")] }, "gave a bad reply"),
    (Script { steps: [:stdout("{pulses}fire 0 15")] }, "1 not checked, gave a bad reply"),
    (Script { steps: [:stdout("{pulses}fire 0 1500000\nf")] }, "gave a bad reply"),
    (Script { steps: [:stdout("{pulses}fire 0 1500000\n"), :sleep(1h)] }, "timed out"),
    (Script { steps: [:stdout("sync 0 0\nsync 0 5\nfire 0 1500000\n")] }, "unestimated"),
  )

  with_files("{one_cue}2,south,1\n", "module,loss_percent\nnorth,7\nsouth,0\n", () => {
    Exec.register("/proc/self/exe", script, ["--loss-percent=7"])
    run = run_command("check script field --timeout 5s")
    expect run.exit_code == 1
    expect run.stdout.lines()[1].ends_with("1  {outcome}")
    expect run.stdout.lines()[2].ends_with("1  within tolerance")
  })
}

test "a module may take as long as --timeout says, and no longer" with scenarios {
  (timeout, outcome) = each(("29s", "timed out"), ("31s", "within tolerance"))
  with_files(one_cue, "module\nnorth\n", () => {
    steps: List<exec.ScriptStep> = [:stdout("{pulses}fire 0 1500000\n"), :sleep(30s)]
    Exec.register("/proc/self/exe", Script { steps })
    run = run_command("check script field --timeout {timeout}")
    expect run.stdout.lines()[1].ends_with("1  {outcome}")
  })
}

test "a module that's killed by a signal fails the show, though its answers were good"
    with scenarios {
  with_files(one_cue, "module\nnorth\n", () => {
    Exec.wait.answer_next(:killed(9))
    run = run_command("check script field")
    expect run.exit_code == 1
    expect run.stdout.lines()[1].ends_with("1  was killed by signal 9")
    expect run.stdout.contains("FAIL: 1 cue within 10 ms, 0 flagged, 0 not checked. 0 of 1 module")
  })
}

test "a module that the system refuses to start is reported with the reason" with scenarios {
  with_files("{one_cue}2,south,1\n", "module\nnorth\nsouth\n", () => {
    Exec.spawn.answer_next(:failed(:too_many))
    run = run_command("check script field")
    expect run.exit_code == 1
    expect run.stdout.lines()[1]
      .ends_with("1  unestimated, couldn't be started (too many files are open)")
    expect run.stdout.lines()[2].ends_with("1  within tolerance")
  })
}

test "whatever fails, a late cue is never passed and the check doesn't crash" with scenarios {
  with_files("{one_cue}2,south,1\n", "module,delay_ms\nnorth,0\nsouth,11\n", () => {
    run = simulate(() => run_command("check script field --timeout 5s"))
    expect run.exit_code != 0 and run.exit_code != 101
    expect not run.stdout.contains("PASS")
    if run.exit_code == 1 {
      expect not run.stdout.lines()[2].ends_with("within tolerance")
      expect run.stdout.contains("\nFAIL: ")
    }
  })
}

test "a reply may arrive in pieces" with scenarios {
  with_files(one_cue, "module\nnorth\n", () => {
    steps: List<exec.ScriptStep> = [
      :stdout("{pulses}fire 0 15"),
      :sleep(1s),
      :stdout("00"),
      :sleep(1s),
      :stdout("000\n"),
    ]
    Exec.register("/proc/self/exe", Script { steps })
    expect run_command("check script field --tolerance 0s").exit_code == 0
  })
}

test "an option that's out of range starts no module" with scenarios {
  option = each("--tolerance=-1us", "--sync-every=0s", "--jobs=0", "--timeout=0s")
  with_files(one_cue, "module\nnorth\n", () => {
    run = run_command("{each("check", "trim")} script field {option}")
    expect run.exit_code == 2 and run.stderr.contains(option.cut('=').0)
    expect Exec.calls.is_empty()
  })
}

test "a file that can't be used is named" with scenarios {
  with_files(one_cue, "module\nsouth\n", () => {
    expect run_command("check script field") == CommandResult {
      exit_code: 2,
      stderr: "dryrun: script: line 2: module north isn't in the field\n",
    }

    expect run_command("check field script") == CommandResult {
      exit_code: 2,
      stderr: "dryrun: script: there's no such column as \"cue\"\n",
    }

    expect run_command(each("check script x", "check x field"))
      == CommandResult { exit_code: 2, stderr: "dryrun: x: no such file or folder\n" }
  })
}

test "a script whose ditto marks join two rows is refused, and nothing is run or written"
    with scenarios {
  (script, line) = each(
    ("cue,module,time_s,effect\n1,a,5,red peony\n2,a,6,\"\n3,b,7,\"\n", 3),
    ("cue,module,effect,time_s\r\n1,a,red peony,5\r\n2,a,willow,6\r\n3,a,\",7\r\n4,b,\",8\r\n", 4),
    ("cue,module,time_s,\"\n1,a,5,\"\n2,a,6,comet\n", 1),
  )
  with_files(script, "module,delay_ms\na,2\nb,500\n", () => {
    expect run_command(each("check script field", "trim script field --out out")) == CommandResult {
      exit_code: 2,
      stderr: "dryrun: script: line {line}: a cell has both a line break and a comma, "
        + "so a stray quote may have joined rows\n",
    }

    expect Exec.calls.is_empty() and read_file("out") is none
  })
}

test "a script's cell may have a line break, a comma or a quote" with scenarios {
  script = """
    cue,module,time_s,effect
    1,a,5,"red peony
    wide fan"
    2,a,6,"red, white"
    3,b,7,"3"" palm"
    """
  with_files(script, "module,delay_ms\na,2\nb,500\n", () => {
    expect run_command("check script field") == CommandResult {
      exit_code: 1,
      stdout: """
        MODULE  PULSES  OFFSET (ms)  DRIFT (ppm)  CUES  RESULT
        a          9/9        0.000          0.0     2  within tolerance
        b          9/9        0.000          0.0     1  1 flagged

        Flagged:
        MODULE  CUE  SCRIPTED (s)  CORRECTED (s)  ERROR (ms)
        b       3        7.000000       7.500000    +500.000

        FAIL: 2 cues within 10 ms, 1 flagged, 0 not checked. 1 of 2 modules passed.

        """,
    }
  })
}

test "a script may have a byte-order mark, capitals, spaces and blank lines" with scenarios {
  script = "\u{feff}Cue, Module ,TIME_S\r\n1, south ,2.5\r\n\r\n1,north,1.5\r\n2,south,0.5"
  field = "module,offset_ms,delay_ms\nnorth,-40,2.5\nspare,7,500\nsouth,0,2.501\n"
  with_files(script, field, () => {
    expect run_command("check script field --tolerance 2500us --jobs 1") == CommandResult {
      exit_code: 1,
      stdout: """
        MODULE  PULSES  OFFSET (ms)  DRIFT (ppm)  CUES  RESULT
        north      4/4      -40.000          0.0     1  within tolerance
        spare      4/4       +7.000          0.0     0  within tolerance
        south      4/4        0.000          0.0     2  2 flagged

        Flagged:
        MODULE  CUE  SCRIPTED (s)  CORRECTED (s)  ERROR (ms)
        south   1        2.500000       2.502501      +2.501
        south   2        0.500000       0.502501      +2.501

        FAIL: 1 cue within 2.5 ms, 2 flagged, 0 not checked. 2 of 3 modules passed.

        """,
    }
  })
}

test "a field with a misspelled column isn't trimmed" with scenarios {
  with_files("cue,module,time_s\n1,a,5\n", "module,drift_pmm\na,40\n", () => {
    expect run_command("trim script field") == CommandResult {
      exit_code: 2,
      stderr: "dryrun: field: there's no such column as \"drift_pmm\"\n",
    }
  })
}

test "a module answers on standard output" with scenarios {
  with_files("", "", () => {
    input = "arm 0\ncue 0 0 500000\nsync 0\nsync 1000000\ndisarm\n"
    expect run_command("module --offset-ms -2 --drift-ppm 50", input: input)
      == CommandResult { stdout: "sync 0 -2000\nfire 0 498000\nsync 1000000 998050\n" }
  })
}

test "a module fires its overdue cues at the first pulse that it hears, earliest first"
    with scenarios {
  with_files("", "", () => {
    input = "arm 0\ncue 0 0 1100000\ncue 1 0 500000\nsync 1000000\ndisarm\n"
    expect run_command("module --offset-ms=250 --delay-ms=2", input: input)
      == CommandResult { stdout: "sync 1000000 1250000\nfire 1 1252000\nfire 0 1352000\n" }

    several = "arm 0\ncue 0 0 7\ncue 1 0 9\ncue 2 0 3\nsync 9\ndisarm\n"
    expect run_command("module", input: several)
      == CommandResult { stdout: "sync 9 9\nfire 2 9\nfire 0 9\nfire 1 9\n" }
  })
}

test "a module that hears no pulse fires nothing, even at the disarm" with scenarios {
  with_files("", "", () => {
    input = "arm 0\ncue 0 0 500000\nsync 0\nsync 1000000\ndisarm\n"
    expect run_command("module --deaf-from-s=0", input: input) == CommandResult {}
  })
}

test "a module refuses input that's damaged, out of order or cut short" with scenarios {
  (input, message) = each(
    ("arm\n", "a line isn't a message"),
    ("cue 0 0 5\n", "a message came while the module wasn't armed"),
    ("cue 0 0 500000\narm 0\nsync 0\ndisarm\n", "a message came while the module wasn't armed"),
    ("arm 0\ncue 0 0 5", "the input ended before `disarm`"),
  )
  with_files("", "", () => {
    expect run_command("module", input: input)
      == CommandResult { exit_code: 2, stderr: "dryrun: {message}\n" }
  })
}

test "a new trim builds on the old one, and a module that passes keeps its own" with scenarios {
  script = """
    cue,module,time_s
    1,north,1.5
    2,"barge, left",2.5
    3,hill,3.25
    4,hill,3.251
    5,south,4.25
    6,south,4.251
    7,far,5.5
    """
  field = """
    module,trim_ms,delay_ms,drift_ppm
    north,3,8,0
    "barge, left",5,25,0
    hill,,20,1000
    south,30,2,1000
    far,0,1000,0
    spare,-7.5,0,0
    """
  with_files(script, field, () => {
    expect run_command("trim script field --tolerance 5ms") == CommandResult {
      stdout: """
        MODULE       TRIM (ms)  EARLIEST (ms)  LATEST (ms)  RESULT
        north           +3.000         +5.000       +5.000  within tolerance
        barge, left    +25.000          0.000        0.000  trimmed
        hill           +19.729         +0.020       +0.021  trimmed
        south           +1.778         -0.029       -0.028  trimmed
        far          +1000.000          0.000        0.000  trimmed
        spare           -7.500              -            -  within tolerance

        PASS with these trims: 4 trimmed. 6 of 6 modules passed.

        """,
    }
  })
}

test "a module that no trim helps keeps its old trim and errors, and is told why" with scenarios {
  script = """
    cue,module,time_s
    1,edge,10.5
    2,edge,30.5
    3,wide,10.5
    4,wide,30.6
    5,slow,5.5
    6,opener,3.5
    7,opener,0.002
    8,opener,0
    9,deaf,20.5
    10,mute,2.5
    11,mute,20.5
    """
  field = """
    module,drift_ppm,delay_ms,deaf_from_s
    edge,-999.001,0,10
    wide,-999.001,0,10
    slow,0,1000.001,
    opener,0,14,
    deaf,0,14,2
    mute,0,2,2
    """
  with_files(script, field, () => {
    expect run_command("trim script field") == CommandResult {
      exit_code: 1,
      stdout: """
        MODULE  TRIM (ms)  EARLIEST (ms)  LATEST (ms)  RESULT
        edge        0.000         +1.500      +21.500  cue 1 is flagged even when trimmed
        wide        0.000         +1.500      +21.600  errors too far apart
        slow        0.000      +1000.001    +1000.001  needs too large a trim
        opener      0.000        +14.000      +14.000  cue 7 is flagged even when trimmed
        deaf        0.000        +14.000      +14.000  can't be checked
        mute        0.000         +2.000       +2.000  can't be checked

        FAIL with these trims: 0 trimmed. 0 of 6 modules passed.

        """,
    }
  })
}

test "a module that only needs its old trim removed is trimmed to 0" with scenarios {
  with_files("cue,module,time_s\n1,a,0\n2,a,5\n", "module,delay_ms,trim_ms\na,2,25\n", () => {
    expect run_command("trim script field --out out") == CommandResult {
      stdout: """
        MODULE  TRIM (ms)  EARLIEST (ms)  LATEST (ms)  RESULT
        a           0.000         +2.000       +2.000  trimmed

        PASS with these trims: 1 trimmed. 1 of 1 module passed.

        """,
    }

    expect read_file("out") == "module,delay_ms,trim_ms\na,2,0.000\n"
  })
}

test "0 is tried only for errors that are too far apart, and they stay so if it fails"
    with scenarios {
  script = """
    cue,module,time_s
    1,slow,0
    2,slow,5
    3,near,0
    4,near,6
    5,plain,0.5
    6,plain,40
    7,stale,0
    8,stale,7
    """
  field = """
    module,delay_ms,drift_ppm,deaf_from_s,trim_ms
    slow,15,0,,40
    near,2,0,,20
    plain,0,1000,11,
    stale,10,0,,30.4
    """
  with_files(script, field, () => {
    expect run_command("trim script field") == CommandResult {
      exit_code: 1,
      stdout: """
        MODULE  TRIM (ms)  EARLIEST (ms)  LATEST (ms)  RESULT
        slow      +40.000        -25.000      +15.000  errors too far apart
        near      +12.000        -10.000       +2.000  trimmed
        plain       0.000        -29.970       -0.500  errors too far apart
        stale       0.000        +10.000      +10.000  trimmed

        FAIL with these trims: 2 trimmed. 2 of 4 modules passed.

        """,
    }

    // `plain` has no trim to remove, so it isn't run again.
    expect Exec.calls.size == 7
  })
}

// Aimed before the pulse at 60 s, the cue is timed from the one at 0 s, and so the drift shows.
test "a trim that looks right isn't given if it fails its dry run" with scenarios {
  script = "cue,module,time_s\n1,north,60\n2,south,60\n"
  with_files(script, "module,drift_ppm,delay_ms\nnorth,-200,14\nsouth,-100,14\n", () => {
    expect run_command("trim script field --sync-every 60s") == CommandResult {
      exit_code: 1,
      stdout: """
        MODULE  TRIM (ms)  EARLIEST (ms)  LATEST (ms)  RESULT
        north       0.000        +14.003      +14.003  cue 1 is flagged even when trimmed
        south     +14.001         +6.000       +6.000  trimmed

        FAIL with these trims: 1 trimmed. 1 of 2 modules passed.

        """,
    }
  })
}

test "a trim that's out of range starts no module" with scenarios {
  with_files("cue,module,time_s\n1,north,2\n", "module,trim_ms\nnorth,-1000.001\n", () => {
    run = run_command("{each("check", "trim")} script field")
    expect run.exit_code == 2 and run.stdout.is_empty() and run.stderr.contains("trim_ms")
    expect Exec.calls.is_empty()
  })
}

test "only a module that has a new trim is run again, once, and with the whole show"
    with scenarios {
  with_files("{one_cue}2,south,0.25\n", "module,delay_ms\nsouth,0\nnorth,14\n", () => {
    Exec.register("/proc/self/exe", Script { steps: [:read_to_end] }, ["--trim-ms=14.000"])
    run = run_command("trim script field")
    expect Exec.calls.size == 3
    expect Exec.stdin_of(2)
      == "arm 1\ncue 0 1 1500000\ncue 1 0 250000\nsync 0\nsync 1000000\nsync 2000000\ndisarm\n"
    expect run.stdout.lines()[2].ends_with("can't be checked")
  })
}

test "a module that goes wrong in its trial isn't trimmed, and the others still are"
    with scenarios {
  on_time = "{pulses}fire 0 1500000\n"
  (trial, fault) = each(
    (Script { runnable: false }, "couldn't be started (not a program)"),
    (Script { steps: [:stdout(on_time)], code: 101 }, "exited with code 101"),
    (Script { steps: [:stdout(on_time), :sleep(30s)] }, "timed out"),
  )

  with_files("{one_cue}2,south,1.5\n", "module,delay_ms\nnorth,14\nsouth,20\n", () => {
    Exec.register("/proc/self/exe", trial, ["--trim-ms=14.000"])
    expect run_command("trim script field --timeout 5s") == CommandResult {
      exit_code: 1,
      stdout: """
        MODULE  TRIM (ms)  EARLIEST (ms)  LATEST (ms)  RESULT
        north       0.000        +14.000      +14.000  can't be checked, {fault}
        south     +20.000          0.000        0.000  trimmed

        FAIL with these trims: 1 trimmed. 1 of 2 modules passed.

        """,
    }
  })
}

test "trim names a module's fault, and says no more of one that's deaf" with scenarios {
  with_files("{one_cue}2,south,1.5\n", "module,loss_percent\nnorth,0\nsouth,100\n", () => {
    Exec.spawn.answer_next(:failed(:too_many))
    rows = run_command("trim script field").stdout.lines()
    expect rows[1].ends_with("-  can't be checked, couldn't be started (too many files are open)")
    expect rows[2].ends_with("-  can't be checked")
  })
}

test "a cue's name can't add a line to the table of trims" with scenarios {
  with_files("cue,module,time_s\n\"1\nPASS\",north,0\n", "module,delay_ms\nnorth,14\n", () => {
    expect run_command("trim script field").stdout
      .lines()[1]
      .ends_with("cue 1\u{fffd}PASS is flagged even when trimmed")
  })
}

test "the written field is ready to check, and isn't written over" with scenarios {
  script = """
    cue,module,time_s,effect
    1,north,2.0,opening comets
    2,south,2.0,opening comets
    3,barge,14.25,red peony
    4,hill,31.5,"gold willow, slow"
    5,east,47.125,crossette fan
    6,north,88.0,blue ring
    7,barge,121.75,silver palm
    8,hill,176.4,finale brocade
    9,south,178.0,finale salutes
    """
  field = """
    module,offset_ms,drift_ppm,jitter_ms,delay_ms,loss_percent,deaf_from_s
    north,250,40,0.2,2,0,
    south,-1200,-25,0.2,2,20,
    barge,40,10,0.2,14,5,
    hill,3,120,0.2,2,0,60
    east,0,0,0.2,2,0,0.5
    """
  with_files(script, field, () => {
    expect run_command("trim script field --out trimmed.csv") == CommandResult {
      exit_code: 1,
      stdout: """
        MODULE  TRIM (ms)  EARLIEST (ms)  LATEST (ms)  RESULT
        north       0.000         +1.790       +1.915  within tolerance
        south       0.000         +1.816       +1.847  within tolerance
        barge     +13.889         -0.056       +0.056  trimmed
        hill       -5.159         -7.061       +7.059  trimmed
        east        0.000              -            -  can't be checked

        FAIL with these trims: 2 trimmed. 4 of 5 modules passed.

        """,
    }

    expect run_command("check script trimmed.csv") == CommandResult {
      exit_code: 1,
      stdout: """
        MODULE   PULSES  OFFSET (ms)  DRIFT (ppm)  CUES  RESULT
        north   180/180     +250.012        +39.8     2  within tolerance
        south   150/180    -1199.989        -25.1     2  within tolerance
        barge   172/180      +40.009         +9.9     2  within tolerance
        hill     60/180       +3.015       +119.8     2  within tolerance
        east      1/180            -            -     1  unestimated

        Not checked:
        MODULE  CUE  SCRIPTED (s)  REASON
        east    5       47.125000  module unestimated

        FAIL: 8 cues within 10 ms, 0 flagged, 1 not checked. 4 of 5 modules passed.

        """,
    }

    expect run_command("trim script field --out trimmed.csv")
      == CommandResult { exit_code: 2, stderr: "dryrun: trimmed.csv: it already exists\n" }
    expect read_file("trimmed.csv") == """
      module,offset_ms,drift_ppm,jitter_ms,delay_ms,loss_percent,deaf_from_s,trim_ms
      north,250,40,0.2,2,0,,0.000
      south,-1200,-25,0.2,2,20,,0.000
      barge,40,10,0.2,14,5,,13.889
      hill,3,120,0.2,2,0,60,-5.159
      east,0,0,0.2,2,0,0.5,0.000
      """
  })
}

const late_field: Str = "module,delay_ms\nnorth,14\n"
const trimmed_field: Str = "module,delay_ms,trim_ms\nnorth,14,14.000\n"

test "--out refuses an input or a folder before any module starts" with scenarios {
  name = each("script", "field", "./field", ".")
  with_files(one_cue, late_field, () => {
    run = run_command("trim script field --out {name}")
    expect run.exit_code == 2 and run.stdout.is_empty() and run.stderr.contains("{name}: ")
    expect Exec.calls.is_empty()
    expect read_file("script") == one_cue and read_file("field") == late_field
  })
}

test "a file that appears while the modules run is left alone" with scenarios {
  with_files(one_cue, "module\nnorth\n", () => {
    Exec.register("/proc/self/exe", Script { steps: [:sleep(10s)] })
    running = scenarios.start_command("trim script field --out out")
    scenarios.wait(5s)
    write_file("out", "mine")
    expect running.wait_for_exit(1m) == 3
    expect read_file("out") == "mine"
  })
}

test "of two runs that write one file at once, one does and the other fails" with scenarios {
  with_files(one_cue, late_field, () => {
    runs = simulate(only: [], () => tasks.map(["10ms", "20ms"], tolerance => {
      run_command("trim script field --out out --tolerance {tolerance}")
    }))

    expect runs.count(run => run.exit_code == 0) == 1
    expect runs.count(run => run.stderr.ends_with("out: it already exists\n")) == 1
    trim = if runs[0].exit_code == 0 { "14.000" } else { "0.000" }
    expect read_file("out") == "module,delay_ms,trim_ms\nnorth,14,{trim}\n"
  })
}

test "a field that can't be written leaves no file, and no table" with scenarios {
  (name, free_bytes) = each(("missing/out", 1000), ("field/out", 1000), ("out", 0), ("out", 10))
  with_files(one_cue, late_field, () => {
    main_host().edit_disk(disk => disk.free_bytes = free_bytes)
    run = run_command("trim script field --out {name}")
    expect run.exit_code == 3 and run.stdout.is_empty() and run.stderr.contains(name)
    main_host().edit_disk(disk => expect disk.files.size == 2)
  })
}

test "whatever fails, the written field is whole or missing, and its trim was tried"
    with scenarios {
  with_files(one_cue, late_field, () => {
    run = simulate(() => run_command("trim script field --out out --timeout 5s"))
    untrimmed = "module,delay_ms,trim_ms\nnorth,14,0.000\n"
    written = read_file("out")
    expect run.exit_code != 101
    expect written is none or written == trimmed_field or written == untrimmed
    if run.exit_code == 0 {
      expect written == trimmed_field and run.stdout.contains("\nPASS ")
    }

    if run.exit_code == 1 {
      expect written == untrimmed and run.stdout.contains("\nFAIL ")
    }

    expect read_file("field") == late_field
  })
}

test "--step rounds the trims in the table and in the written field" with scenarios {
  script = "cue,module,time_s\n1,north,5\n2,barge,6.5\n3,hill,12\n4,barge,20\n"
  field = "module,delay_ms\nnorth,3.2\nbarge,25.039\nhill,11.978\n"
  with_files(script, field, () => {
    expect run_command("trim script field --step 1ms --out dialled.csv") == CommandResult {
      stdout: """
        MODULE  TRIM (ms)  EARLIEST (ms)  LATEST (ms)  RESULT
        north       0.000         +3.200       +3.200  within tolerance
        barge     +25.000         +0.039       +0.039  trimmed
        hill      +12.000         -0.022       -0.022  trimmed

        PASS with these trims: 2 trimmed. 3 of 3 modules passed.

        """,
    }

    expect run_command("check script dialled.csv") == CommandResult {
      stdout: """
        MODULE  PULSES  OFFSET (ms)  DRIFT (ppm)  CUES  RESULT
        north    22/22        0.000          0.0     1  within tolerance
        barge    22/22        0.000          0.0     2  within tolerance
        hill     22/22        0.000          0.0     1  within tolerance

        PASS: 4 cues within 10 ms, 0 flagged, 0 not checked. 3 of 3 modules passed.

        """,
    }

    expect read_file("dialled.csv")
      == "module,delay_ms,trim_ms\nnorth,3.2,0.000\nbarge,25.039,25.000\nhill,11.978,12.000\n"
  })
}

test "half a step goes toward zero, and rounding an old trim isn't trimming" with scenarios {
  script = "cue,module,time_s\n1,a,5\n2,b,6\n3,c,7\n4,d,8\n5,e,9\n"
  field = "module,delay_ms,trim_ms\na,17.5,\nb,17.501,\nc,0,-2.5\nd,0,-2.501\ne,12,11.978\n"
  with_files(script, field, () => {
    expect run_command("trim script field --step 5ms") == CommandResult {
      stdout: """
        MODULE  TRIM (ms)  EARLIEST (ms)  LATEST (ms)  RESULT
        a         +15.000         +2.500       +2.500  trimmed
        b         +20.000         -2.499       -2.499  trimmed
        c           0.000          0.000        0.000  within tolerance
        d          -5.000         +5.000       +5.000  within tolerance
        e         +10.000         +2.000       +2.000  within tolerance

        PASS with these trims: 2 trimmed. 5 of 5 modules passed.

        """,
    }
  })
}

test "an old trim is rounded and measured again, whatever the result" with scenarios {
  script = "cue,module,time_s\n1,east,5\n2,hill,10\n3,hill,100\n4,opener,0\n5,fast,60\n"
  field = """
    module,drift_ppm,delay_ms,loss_percent,deaf_from_s,trim_ms
    east,0,0,100,,7.6
    hill,500,0,0,41,1.1
    opener,0,15,0,,2.2
    fast,500,0,0,31,
    """
  with_files(script, field, () => {
    expect run_command("trim script field --step 250us") == CommandResult {
      exit_code: 1,
      stdout: """
        MODULE  TRIM (ms)  EARLIEST (ms)  LATEST (ms)  RESULT
        east       +7.500              -            -  can't be checked
        hill       +1.000        -30.985       -1.499  errors too far apart
        opener     +2.250        +15.000      +15.000  cue 4 is flagged even when trimmed
        fast      -15.000          0.000        0.000  trimmed

        FAIL with these trims: 1 trimmed. 1 of 4 modules passed.

        """,
    }
  })
}

test "a trim is too large or not before it's rounded, and stays in range" with scenarios {
  script = "cue,module,time_s\n1,a,5\n2,b,6\n3,c,7\n4,d,8\n"
  field = """
    module,delay_ms,loss_percent,trim_ms
    a,999,0,
    b,1000.4,0,
    c,998,0,1000
    d,0,100,-1000
    """
  with_files(script, field, () => {
    expect run_command("trim script field --step 7ms") == CommandResult {
      exit_code: 1,
      stdout: """
        MODULE  TRIM (ms)  EARLIEST (ms)  LATEST (ms)  RESULT
        a        +994.000         +5.000       +5.000  trimmed
        b           0.000      +1000.400    +1000.400  needs too large a trim
        c        +994.000         +4.000       +4.000  within tolerance
        d        -994.000              -            -  can't be checked

        FAIL with these trims: 1 trimmed. 2 of 4 modules passed.

        """,
    }
  })
}

test "a step that's out of range or too fine starts no module, and check takes none"
    with scenarios {
  (command, step) = each(
    ("trim", "0ms"),
    ("trim", "-1ms"),
    ("trim", "1001ms"),
    ("trim", "1000001us"),
    ("trim", "1500ns"),
    ("trim", "5"),
    ("check", "1ms"),
  )
  with_files(one_cue, late_field, () => {
    run = run_command("{command} script field --step {step}")
    expect run.exit_code == 2 and run.stdout.is_empty() and run.stderr.contains("--step")
    expect Exec.calls.is_empty()
  })
}

test "a step may be as small as 1us, or as large as 1s" with scenarios {
  (step, trim) = each(("1us", "+999.999"), ("1s", "+1000.000"))
  with_files(one_cue, "module,delay_ms\nnorth,999.999\n", () => {
    run = run_command("trim script field --step {step}")
    expect run.exit_code == 0 and run.stdout.lines()[1].words().get(1) == trim
  })
}

// With its old trim rounded to 15 ms, `a` would pass too.
test "rounding doesn't change the result of a module whose advised trim still passes"
    with scenarios {
  script = "cue,module,time_s\n1,a,5\n2,b,6\n"
  field = "module,delay_ms,trim_ms\na,24,13\nb,22,12.6\n"
  with_files(script, field, () => {
    expect run_command("trim script field --step 5ms") == CommandResult {
      stdout: """
        MODULE  TRIM (ms)  EARLIEST (ms)  LATEST (ms)  RESULT
        a         +25.000         -1.000       -1.000  trimmed
        b         +15.000         +7.000       +7.000  within tolerance

        PASS with these trims: 1 trimmed. 2 of 2 modules passed.

        """,
    }
  })
}

test "a module that passes without a step, but not with it, is told so" with scenarios {
  script = "cue,module,time_s\n1,a,5\n2,b,6\n3,c,7\n4,d,0\n5,e,0\n6,e,8\n"
  field = "module,delay_ms,trim_ms\na,12,12\nb,37,\nc,24,\nd,15,\ne,6,14\n"
  with_files(script, field, () => {
    expect run_command("trim script field --step 25ms") == CommandResult {
      exit_code: 1,
      stdout: """
        MODULE  TRIM (ms)  EARLIEST (ms)  LATEST (ms)  RESULT
        a           0.000        +12.000      +12.000  fails once its trim is rounded
        b           0.000        +37.000      +37.000  fails once its trim is rounded
        c         +25.000         -1.000       -1.000  trimmed
        d           0.000        +15.000      +15.000  cue 4 is flagged even when trimmed
        e           0.000         +6.000       +6.000  trimmed

        FAIL with these trims: 2 trimmed. 2 of 5 modules passed.

        """,
    }
  })
}

test "a new trim that fails once it's rounded isn't given" with scenarios {
  script = "cue,module,time_s\n1,a,5\n2,b,6\n"
  field = "module,delay_ms,trim_ms\na,17.5,\nb,17.5,4.2\n"
  with_files(script, field, () => {
    expect run_command("trim script field --step 5ms --tolerance 2ms --out out") == CommandResult {
      exit_code: 1,
      stdout: """
        MODULE  TRIM (ms)  EARLIEST (ms)  LATEST (ms)  RESULT
        a           0.000        +17.500      +17.500  fails once its trim is rounded
        b          +5.000        +12.500      +12.500  fails once its trim is rounded

        FAIL with these trims: 0 trimmed. 0 of 2 modules passed.

        """,
    }

    expect run_command("check script out --tolerance 2ms").stdout
      .ends_with(" 0 of 2 modules passed.\n")
  })
}

test "a module that fails once its old trim is rounded is trimmed, if it can be" with scenarios {
  script = "cue,module,time_s\n1,a,5\n2,b,6\n3,c,7\n"
  field = "module,delay_ms,trim_ms\na,5.5,3.5\nb,3.5,3.5\nc,1001,1000\n"
  with_files(script, field, () => {
    expect run_command("trim script field --step 7ms --tolerance 2ms --out out") == CommandResult {
      exit_code: 1,
      stdout: """
        MODULE  TRIM (ms)  EARLIEST (ms)  LATEST (ms)  RESULT
        a          +7.000         -1.500       -1.500  trimmed
        b           0.000         +3.500       +3.500  fails once its trim is rounded
        c        +994.000         +7.000       +7.000  fails once its trim is rounded

        FAIL with these trims: 1 trimmed. 1 of 3 modules passed.

        """,
    }

    expect run_command("check script out --tolerance 2ms").stdout
      .ends_with(" 1 of 3 modules passed.\n")
  })
}

// Without a step, `a` needs too large a trim, and `b` has its errors too far apart.
test "a module that passes once its old trim is rounded is counted, but isn't trimmed"
    with scenarios {
  script = "cue,module,time_s\n1,a,5\n2,b,0.04\n3,b,6\n"
  field = "module,delay_ms,trim_ms\na,1005,994\nb,45,62\n"
  with_files(script, field, () => {
    expect run_command("trim script field --step 50ms --out out") == CommandResult {
      stdout: """
        MODULE  TRIM (ms)  EARLIEST (ms)  LATEST (ms)  RESULT
        a       +1000.000         +5.000       +5.000  within tolerance
        b         +50.000         -5.000       +5.000  within tolerance

        PASS with these trims: 0 trimmed. 2 of 2 modules passed.

        """,
    }

    expect run_command("check script out --tolerance 10ms").stdout
      .ends_with(" 2 of 2 modules passed.\n")
  })
}

// Without a step, `a` is within tolerance, `b` is trimmed to 14.5 ms, and `c` fails its trial.
test "0 is tried for errors that are too far apart once the old trim is rounded" with scenarios {
  script = "cue,module,time_s\n1,a,0\n2,a,5\n3,b,0\n4,b,6\n5,c,0\n6,c,7\n"
  field = "module,delay_ms,trim_ms\na,6,14\nb,6,17\nc,15,13\n"
  with_files(script, field, () => {
    expect run_command("trim script field --step 25ms") == CommandResult {
      exit_code: 1,
      stdout: """
        MODULE  TRIM (ms)  EARLIEST (ms)  LATEST (ms)  RESULT
        a           0.000         +6.000       +6.000  trimmed
        b           0.000         +6.000       +6.000  trimmed
        c         +25.000        -10.000      +15.000  cue 5 is flagged even when trimmed

        FAIL with these trims: 2 trimmed. 2 of 3 modules passed.

        """,
    }
  })
}

// Without a step, each has a cue that's flagged even when trimmed.
test "a module whose new trim failed still tries 0, if rounding spreads its errors too far"
    with scenarios {
  script = "cue,module,time_s\n1,a,0.005\n2,a,60.015\n3,b,0\n4,b,7\n"
  field = "module,drift_ppm,delay_ms,trim_ms\na,-200,2,31\nb,0,15,13\n"
  with_files(script, field, () => {
    expect run_command("trim script field --sync-every 60s --step 20ms") == CommandResult {
      exit_code: 1,
      stdout: """
        MODULE  TRIM (ms)  EARLIEST (ms)  LATEST (ms)  RESULT
        a           0.000         +2.001       +2.003  trimmed
        b         +20.000         -5.000      +15.000  cue 3 is flagged even when trimmed

        FAIL with these trims: 1 trimmed. 1 of 2 modules passed.

        """,
    }
  })
}

// Each module is named for its result without a step.
test "whatever a module fails with, it's within tolerance if its old trim passes once it's rounded"
    with scenarios {
  script = """
    cue,module,time_s
    1,large,5
    2,apart,0.01
    3,apart,6
    4,flagged,0
    5,flagged,60.02
    6,flagged,10
    """
  field = "module,drift_ppm,delay_ms,trim_ms\nlarge,0,1005,994\napart,0,16,34\nflagged,200,10,-7\n"
  with_files(script, field, () => {
    expect run_command("trim script field --sync-every 60s --step 25ms") == CommandResult {
      stdout: """
        MODULE   TRIM (ms)  EARLIEST (ms)  LATEST (ms)  RESULT
        large    +1000.000         +5.000       +5.000  within tolerance
        apart      +25.000         -9.000       +6.000  within tolerance
        flagged      0.000         +7.998       +9.998  within tolerance

        PASS with these trims: 0 trimmed. 3 of 3 modules passed.

        """,
    }
  })
}

test "where no dry run is left to try 0, trimming the written field again gets there"
    with scenarios {
  with_files("cue,module,time_s\n1,a,0\n2,a,5\n", "module,delay_ms,trim_ms\na,0,19\n", () => {
    expect run_command("trim script field --step 12ms --out out") == CommandResult {
      exit_code: 1,
      stdout: """
        MODULE  TRIM (ms)  EARLIEST (ms)  LATEST (ms)  RESULT
        a         +24.000        -24.000        0.000  fails once its trim is rounded

        FAIL with these trims: 0 trimmed. 0 of 1 module passed.

        """,
    }

    expect read_file("out") == "module,delay_ms,trim_ms\na,0,24.000\n"
    expect run_command("trim script out --step 12ms") == CommandResult {
      stdout: """
        MODULE  TRIM (ms)  EARLIEST (ms)  LATEST (ms)  RESULT
        a           0.000          0.000        0.000  trimmed

        PASS with these trims: 1 trimmed. 1 of 1 module passed.

        """,
    }
  })
}

test "a module that goes wrong with any of its trims can't be checked" with scenarios {
  (hardware, bad_trim, row) = each(
    ("3,2.2", "2.200", "+2.000 +1.000 +1.000"),
    ("3,2.2", "2.000", "+2.000 - -"),
    ("1500,2.2", "2.000", "+2.000 - -"),
    ("12.3,2.2", "12.300", "+2.000 +10.300 +10.300"),
    ("11.7,1.6", "12.000", "+2.000 +9.700 +9.700"),
  )
  with_files(one_cue, "module,delay_ms,trim_ms\nnorth,{hardware}\n", () => {
    Exec.register("/proc/self/exe", Script { code: 101 }, ["--trim-ms={bad_trim}"])
    run = run_command("trim script field --step 1ms")
    expect run.exit_code == 1
    expect run.stdout.lines()[1].words().list().join(" ")
      == "north {row} can't be checked, exited with code 101"
  })
}

// What a module's process does. One that's silent can't be checked, but has no fault.
type Conduct = works | is_silent | crashes

// Each module's delay, and the trims that it may be run with, from its old one on. The first fails
// once its new trim is rounded, the second once its old one is, and the others go on to try 0.
const routes: List<(Text, List<Text>)> = [
  ("17.500", ["4.200", "17.500", "15.000", "5.000"]),
  ("4.400", ["2.500", "0.000", "5.000"]),
  ("1.000", ["42.000", "0.000", "40.000"]),
  ("1.001", ["2.600", "5.000", "0.000"]),
]

// Each crash has its own exit code, which tells whose it was and in which dry run.
test "a result names its own module's first fault, in whichever dry run, and no other" (
  conducts: [[Conduct; 4]; 4],
  has_step: Bool,
) with scenarios {
  script = "cue,module,time_s\n1,m0,1\n2,m1,1\n3,m2,0\n4,m2,1\n5,m3,0\n6,m3,1\n"
  var field = "module,delay_ms,trim_ms\n"
  for module, (delay, trims) in routes { field += "m{module},{delay},{trims[0]}\n" }

  with_files(script, field, () => {
    var crashes = List<(Int, List<Text>, Int)>()
    for module, (delay, trims) in routes {
      for n, trim in trims {
        if conducts[module][n] is :works { continue }
        code = if conducts[module][n] is :crashes { 10 * module + n + 1 } else { 0 }
        arguments: List<Text> = ["--delay-ms={delay}", "--trim-ms={trim}"]
        Exec.register("/proc/self/exe", Script { code }, arguments)
        if code != 0 { crashes.push((module, arguments, code)) }
      }
    }

    run = run_command(
      "trim script field --tolerance 2ms{if has_step { " --step 5ms" } else { "" }}"
    )
    var first_codes = Map<Int, Int>()
    for call in Exec.calls {
      for (module, arguments, code) in crashes {
        if arguments.all(one => call.has(one)) { _ = first_codes.get_or_insert(module, code) }
      }
    }

    for module, row in run.stdout.lines()[1..5] {
      if first_codes.get(module) is some(code) {
        expect row.ends_with("  can't be checked, exited with code {code}")
      } else {
        expect not row.contains(",")
      }
    }
  })
}

test "only a module whose trim was changed by rounding is run again" with scenarios {
  field = "module,delay_ms,trim_ms\nnorth,14,\nsouth,0,2\neast,0,2.2\n"
  with_files(one_cue, field, () => {
    expect run_command("trim script field --step 1ms").exit_code == 0
    expect Exec.calls.size == 5
  })
}

// What `check` says about one module. Its errors are in microseconds, and in the script's order.
data Checked { errors: List<Int>, first_flagged: Text?, is_checked: Bool }

fn Checked.passes(self) -> Bool { @is_checked and @first_flagged is none }

// Checks a field of the modules m0, m1 and m2. With no tolerance, every error but 0 is listed.
fn check_each(field: Str, owners: [Owner], tolerance: Int) -> List<Checked> {
  report = run_command("check script {field} --tolerance {tolerance}us").stdout
  every_error = rows_of(run_command("check script {field} --tolerance 0s").stdout, "Flagged")
  List.filled_by(3, module => {
    result = report.lines()[1 + module]
    var errors = List<Int>()
    for cue, owner in owners {
      if owner != module or result.contains("unestimated") { continue }
      row = every_error.first_where(row => row.starts_with("m{module} q{cue} "))
      errors.push(row.map(cells => micros_of(cells.words().list()[4])) else 0)
    }

    Checked {
      errors,
      first_flagged: listed(report, "Flagged")
        .first_where(row => row.starts_with("m{module} "))
        .map(row => copy row[3..]),
      is_checked: not result.contains("unestimated") and not result.contains("not checked"),
    }
  })
}

fn micros_of(millis: Str) -> Int { Millis.read(millis)?.units else panic("it's a number") }

fn millis_text(micros: Int) -> Text { "{if micros > 0 { "+" } else { "" }}{Millis.units(micros)}" }

fn Checked.is_too_far_apart(self, tolerance: Int) -> Bool {
  @is_checked and @errors.any(one => @errors.any(other => one - other > 2 * tolerance))
}

// Returns the module's result by the first four rules, or else the trim that's to be tried.
fn Checked.next_step(self, trim: Int, tolerance: Int) -> (Text?, Int) {
  if @passes() { return ("within tolerance", trim) }
  if not @is_checked { return ("can't be checked", trim) }
  if @is_too_far_apart(tolerance) {
    return if trim == 0 { ("errors too far apart", 0) } else { (none, 0) }
  }

  sorted = @errors.sorted()
  (earliest, latest) = (sorted[0], sorted[sorted.size - 1])
  new_trim = trim + (earliest + latest).sign() * ((earliest + latest).abs() / 2)
  if new_trim.abs() > 1_000_000 { ("needs too large a trim", trim) } else { (none, new_trim) }
}

fn field_with(modules: [Model], trims: [Int]) -> Text {
  var field = "module,{columns.join(",")}\n"
  for n, model in modules {
    field += "m{n},{Model { ..model, trim: trims[n] }.cells().join(",")}\n"
  }

  field
}

fn script_with(cues: [(Owner, Int)]) -> Text {
  var script = "cue,module,time_s\n"
  for cue, (owner, time) in cues { script += "q{cue},m{owner},{Seconds.units(time)}\n" }
  script
}

// Returns the module's result by the last three rules.
fn Checked.result_of_trial(self, was_too_far_apart: Bool = false) -> Text {
  if not @is_checked { return "can't be checked" }
  cue = @first_flagged else return "trimmed"
  if was_too_far_apart { "errors too far apart" } else { "cue {cue} is flagged even when trimmed" }
}

// Returns the module's row in the table, with single spaces between its words.
fn Checked.row(self, module: Int, trim: Int, result: Str) -> Text {
  range =
    [@errors.min(), @errors.max()].map(error => error.map(micros => millis_text(micros)) else "-")
  "m{module} {millis_text(trim)} {range.join(" ")} {result}"
}

fn is_pass(result: Str) -> Bool { result == "trimmed" or result == "within tolerance" }

fn expect_verdict(run: CommandResult, results: [Text]) {
  passed = results.count(result => is_pass(result))
  expect run.exit_code == if passed < 3 { 1 } else { 0 }
  expect run.stdout.ends_with(
    "\n\n{if passed < 3 { "FAIL" } else { "PASS" }} with these trims: "
      + "{results.count(result => result == "trimmed")} trimmed. {passed} of 3 modules passed.\n"
  )
}

// Runs `trim`, compares it with what `check` says of each trim, and returns the modules' results.
fn compare_with_check(modules: [Model], cues: [(Owner, Int)], tolerance: Int) -> List<Text> {
  owners = cues.map(cue => cue.0)
  var trims = modules.map(model => Int(model.trim else 0)), results = List<Text>()
  write_file("script", script_with(cues))
  write_file("field", field_with(modules, trims))

  run = run_command("trim script field --tolerance {tolerance}us --out out")
  first = check_each("field", owners, tolerance)
  steps = List.filled_by(3, module => first[module].next_step(trims[module], tolerance))
  write_file("trial", field_with(modules, steps.map(step => step.1)))
  trials = check_each("trial", owners, tolerance)
  for module, (settled, new_trim) in steps {
    trial = trials[module]
    result = settled else trial.result_of_trial(first[module].is_too_far_apart(tolerance))
    if result == "trimmed" { trims[module] = new_trim }
    measured = if result == "trimmed" { trial } else { first[module] }
    expect run.stdout.lines()[1 + module].words().list().join(" ")
      == measured.row(module, trims[module], result)
    results.push(result)
  }

  passed = results.map(result => is_pass(result))
  expect read_file("out") == field_with(modules, trims)
  expect check_each("out", owners, tolerance).map(checked => checked.passes()) == passed
  expect_verdict(run, results)

  results
}

test "trim agrees with check, and check passes just the modules that trim counted" (
  modules: [Model; 3],
  cues: [(Owner, Second, Micros); 5],
  tolerance: u16,
) with scenarios {
  timed = cues.map(((owner, second, micros)) => (owner, second * 1_000_000 + micros))
  with_files("", "", () => _ = compare_with_check(modules, timed, tolerance))
}

// Generated hardware is often too good or too bad to trim, so these are nearer to real modules.
fn realistic_show(edit rng: random.Rng) -> (List<Model>, List<(Owner, Int)>) {
  modules = List.filled_by(3, _ => Model {
    offset: i32(rng.between(-100_000, 100_000)),
    drift_ppm: i16(rng.between(-9000, 9000)),
    jitter: rng.below(500),
    delay: u16(rng.below(40_000)),
    loss_percent: rng.below(30),
    deaf_from_s: if rng.below(4) == 0 { rng.between(2, 5) } else { none },
    trim: rng.between(-20_000, 20_000),
  })

  cues = List.filled_by(7, _ => (Owner(rng.below(3)), rng.below(24) * 500_000))
  (modules, cues)
}

test "trim agrees with check on shows that are worth trimming" with scenarios {
  var rng = random.new(1), results = Set<Text>()
  for _ in 0..30 {
    (modules, cues) = realistic_show(edit rng)
    with_files("", "", () => results.extend(compare_with_check(modules, cues, 5000)))
  }

  // These modules are too quick to need too large a trim, but they get every other result.
  for start in ["within", "can't", "errors", "cue", "trimmed"] {
    expect results.any(result => result.starts_with(start))
  }
}

type Delay = Int where 0 <= it <= 10_000
type StaleTrim = Int where 0 <= it <= 60_000

// Each of these passes with no trim. It has a cue so near the start that a trim may not move it.
test "a good module is never given up on for its old trim" (modules: [(Delay, StaleTrim, u16); 3])
    with scenarios {
  var script = "cue,module,time_s\n", field = "module,delay_ms,trim_ms\n"
  for n, (delay, trim, opening) in modules {
    script += "1,m{n},{Seconds.units(opening)}\n2,m{n},2\n"
    field += "m{n},{Millis.units(delay)},{Millis.units(trim)}\n"
  }

  with_files(script, field, () => {
    expect run_command("trim script field --out out").exit_code == 0
    expect run_command("check script out").exit_code == 0
  })
}

// Each of these passes without a step. Rounding can leave it late, early, with errors too far apart
// or needing too large a trim.
test "a good module is never blamed for a step" (modules: [(Micros, Delay, Bool); 3], step: Step)
    with scenarios {
  var script = "cue,module,time_s\n", field = "module,delay_ms,trim_ms\n"
  for n, (trim, late, is_set) in modules {
    script += "1,m{n},{Seconds.units(trim)}\n2,m{n},2\n"
    delay = Millis.units(if is_set { trim + late } else { trim })
    field += "m{n},{delay},{Millis.units(if is_set { trim } else { 0 })}\n"
  }

  with_files(script, field, () => {
    expect run_command("trim script field").exit_code == 0
    for row in run_command("trim script field --step {step}us").stdout.lines()[1..4] {
      result = row.words().list()[4..].join(" ")
      expect is_pass(result) or result == "fails once its trim is rounded"
    }
  })
}

fn nearest_multiple(trim: Int, step: Int) -> Int {
  below = trim.floor_div(step) * step
  [below, below + step]
      .filter(multiple => multiple.abs() <= 1_000_000)
      .min_by(multiple => ((multiple - trim).abs(), multiple.abs()))
    else panic("one of them is nearer to zero than the trim")
}

// Runs `trim --step`, and compares it with `trim` alone and with what `check` says of each rounded
// trim. Returns each module's result without the step and with it.
fn compare_steps(
  modules: [Model],
  cues: [(Owner, Int)],
  tolerance: Int,
  step: Int,
) -> List<(Text, Text)> {
  owners = cues.map(cue => cue.0)
  old_trims = modules.map(model => Int(model.trim else 0))
  write_file("script", script_with(cues))
  write_file("field", field_with(modules, old_trims))

  command = "trim script field --tolerance {tolerance}us"
  rows = run_command(command).stdout.lines()[1..4].map(row => row.words().map(word => copy word))
  exact = rows.map(row => row[4..].join(" "))
  var trims = rows.map(row => nearest_multiple(micros_of(row[1]), step)), results = copy exact
  write_file("rounded", field_with(modules, trims))
  for module, checked in check_each("rounded", owners, tolerance) {
    var others = copy trims
    is_too_far_apart = checked.is_too_far_apart(tolerance)
    has_old_trim = trims[module] == nearest_multiple(old_trims[module], step)
    if is_too_far_apart and has_old_trim and exact[module] != "can't be checked" {
      others[module] = 0
      write_file("other", field_with(modules, others))
      trial = check_each("other", owners, tolerance)[module].result_of_trial(true)
      if trial == "trimmed" { trims[module] = 0 }
      if trial == "trimmed" or is_pass(exact[module]) { results[module] = trial }
      continue
    }

    if checked.passes() == is_pass(exact[module]) { continue }

    // Rounding has changed its verdict.
    if checked.passes() {
      results[module] = "within tolerance"
      continue
    }

    if exact[module] == "trimmed" {
      others[module] = nearest_multiple(old_trims[module], step)
      trims[module] = others[module]
      write_file("other", field_with(modules, others))
      passes = check_each("other", owners, tolerance)[module].passes()
      results[module] = if passes { "within tolerance" } else { checked.result_of_trial() }
    } else {
      (settled, new_trim) = checked.next_step(trims[module], tolerance)
      others[module] = nearest_multiple(new_trim, step)
      write_file("other", field_with(modules, others))
      results[module] =
        settled else check_each("other", owners, tolerance)[module].result_of_trial()
      if results[module] == "trimmed" { trims[module] = others[module] }
    }
  }

  // Whichever way it came to fail, a module that's good without the step isn't blamed.
  for module, edit result in results {
    if is_pass(exact[module]) and not is_pass(result) and result != "can't be checked" {
      result = "fails once its trim is rounded"
    }
  }

  run = run_command("{command} --step {step}us --out out")
  expect read_file("out") == field_with(modules, trims)
  expect_verdict(run, results)
  for module, checked in check_each("out", owners, tolerance) {
    expect checked.passes() == is_pass(results[module])
    expect run.stdout.lines()[1 + module].words().list().join(" ")
      == checked.row(module, trims[module], results[module])
  }

  List.filled_by(3, module => (exact[module], results[module]))
}

test "with a step, check still passes just the modules that trim counted" (
  modules: [Model; 3],
  cues: [(Owner, Second, Micros); 5],
  tolerance: u16,
  step: Step,
) with scenarios {
  timed = cues.map(((owner, second, micros)) => (owner, second * 1_000_000 + micros))
  with_files("", "", () => _ = compare_steps(modules, timed, tolerance, step))
}

test "a step changes a result only where it changes the verdict" with scenarios {
  var rng = random.new(1), changes = Set<Text>()
  for _ in 0..60 {
    (modules, cues) = realistic_show(edit rng)
    step = rng.between(1, 40_000)
    with_files("", "", () => {
      for (exact, result) in compare_steps(modules, cues, 8000, step) {
        changes.add("{exact.cut(' ').0} to {result.cut(' ').0}")
      }
    })
  }

  // Rounding makes some of these modules fail. The next test has some that it makes pass.
  for change in ["trimmed to fails", "within to fails", "within to trimmed"] {
    expect changes.has(change)
  }
}

// These fast clocks gain 15 ms between pulses, so a cue that's aimed before 5.015 s fires early.
// m0's new trim does that once it's rounded, and m2's even when it's exact. m1 has an early cue.
test "a module is counted if its old trim passes once it's rounded, whatever its new one does"
    with scenarios {
  perfect = Model {
    offset: 0,
    drift_ppm: 0,
    jitter: none,
    delay: 0,
    loss_percent: 0,
    deaf_from_s: none,
    trim: none,
  }

  modules = [
    Model { ..perfect, drift_ppm: 15_000, delay: 15_700, trim: 9000 },
    Model { ..perfect, delay: 15_000, trim: 24_000 },
    Model { ..perfect, drift_ppm: 15_000, delay: 15_500, trim: 9000 },
  ]
  cues: List<(Owner, Int)> = [(0, 5_031_000), (1, 9500), (1, 5_000_000), (2, 5_027_000)]
  with_files("", "", () => {
    expect compare_steps(modules, cues, 5500, 10_000) == [
      ("trimmed", "within tolerance"),
      ("errors too far apart", "within tolerance"),
      ("cue q3 is flagged even when trimmed", "within tolerance"),
    ]
  })
}
