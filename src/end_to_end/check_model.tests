// Compares `check` with a simple model and an exact one, on generated shows.
import server/scenarios { run_command }
import ../main { with_files }
import ../units { Millis, Seconds }
import ./output { listed, rows_of }
import ./shows { DrawnCue, Model, columns, field_with, script_with, timed }

type Few = Int where 0 <= it <= 3

// Without drift or jitter, a cue is late by its module's delay, whatever the module's offset.
test "matches a simple model" (
  modules: [(i16, Few, Few); 4],
  cues: [(Few, Few); 6],
  tolerance: Few,
  jobs: Few,
) with scenarios {
  var field = "module,offset_ms,delay_ms,deaf_from_s\n", script = "cue,module,time_s\n"
  var flagged = List<Text>(), unchecked = List<Text>()
  for cue, (owner, time) in cues { script += "q{cue},m{owner},{time}\n" }
  for module, (offset, delay, deaf_from) in modules {
    field += "m{module},{offset},{delay},{deaf_from}\n"
    for cue, (owner, _) in cues {
      if owner != module { continue }
      if deaf_from < 2 {
        unchecked.push("m{module} q{cue}")
      } else if delay > tolerance {
        flagged.push("m{module} q{cue}")
      }
    }
  }

  passes = flagged.is_empty() and modules.all(module => module.2 >= 2)
  with_files(script, field, () => {
    run = run_command("check script field --tolerance {tolerance}ms --jobs {jobs + 1}")
    expect listed(run.stdout, "Flagged") == flagged
    expect listed(run.stdout, "Not checked") == unchecked
    expect run.exit_code == if passes { 0 } else { 1 }
  })
}

// A module's usable pulses as (sent, heard), and the local time at which it fired each of its cues.
data Said { pulses: List<(Int, Int)> = [], fired: Map<Int, Int> = Map() }

// Its jitter and loss are random but repeatable, so this finds them by running it on its own.
fn Model.run_alone(self, input: Str) -> Said {
  var command = "module", said = Said {}
  for n, cell in @cells() {
    if not cell.is_empty() { command += " --{columns[n].replace("_", "-")}={cell}" }
  }

  for line in run_command(command, input: input).stdout.lines() {
    [_, key, local] =
      line.words().map(word => word.to_int() else 0) else panic("it has three words")
    if line.starts_with("fire") { said.fired[key] = local } else { said.pulses.push((key, local)) }
  }

  said
}

// Returns the cue's corrected time as a fraction, by the textbook formula for least squares.
fn Said.corrected(self, cue: Int) -> (i128, i128) {
  n = i128(@pulses.size)
  sum_x = @pulses.sum(pulse => i128(pulse.0))
  sum_y = @pulses.sum(pulse => i128(pulse.1))
  run = n * @pulses.sum(pulse => i128(pulse.0) * pulse.0) - sum_x * sum_x
  rise = n * @pulses.sum(pulse => i128(pulse.0) * pulse.1) - sum_x * sum_y
  (sum_x * rise + (n * @fired[cue] - sum_y) * run, n * rise)
}

// Whether the line through its pulses slopes upward.
fn Said.advances(self) -> Bool {
  @pulses.sum(((sent, heard)) => @pulses.sum(other => i128(sent - other.0) * (heard - other.1))) > 0
}

// Whether the time is more than three spans after its last pulse.
fn Said.is_out_of_reach(self, time: Int) -> Bool {
  (first, last) = (@pulses[0].0, @pulses[@pulses.size - 1].0)
  time - last > 3 * (last - first)
}

// Rounds to the nearest. A tie may go either way, so there it takes the report's side.
fn nearest(numerator: i128, denominator: i128, prefers: fn(Int) -> Bool) -> Int {
  above = Int((2 * numerator + denominator).floor_div(2 * denominator))
  is_tie = (2 * numerator + denominator) % (2 * denominator) == 0
  if is_tie and not prefers(above) { above - 1 } else { above }
}

fn flagged_row(start: Str, scripted: Int, corrected: Int, tolerance: Int) -> Text? {
  error = corrected - scripted
  if error.abs() <= tolerance { return none }
  "{start} {Seconds.units(corrected)} {if error > 0 { "+" } else { "" }}{Millis.units(error)}"
}

type Gap = Int where 1 <= it <= 3  // The seconds between pulses.
type Jobs = Int where 1 <= it <= 3

test "matches an exact model, with drift, jitter, loss and trims" (
  modules: [Model; 3],
  drawn: [DrawnCue; 5],
  tolerance: u16,
  gap: Gap,
  jobs: Jobs,
) with scenarios {
  cues = timed(drawn)
  var messages = "", pulses_sent = 0
  for cue, (owner, time) in cues { messages += "cue {cue} {owner} {time}\n" }

  interval = gap * 1_000_000
  while cues.any(((_, time)) => time >= (pulses_sent - 1) * interval) {
    messages += "sync {pulses_sent * interval}\n"
    pulses_sent += 1
  }

  with_files(script_with(cues), field_with(modules), () => {
    run = run_command(
      "check script field --tolerance {tolerance}us --sync-every {gap}s --jobs {jobs}"
    )
    shown = rows_of(run.stdout, "Flagged")
    var flagged = List<Text>(), unchecked = List<Text>(), passed = 0
    for module, model in modules {
      said = model.run_alone("arm {module}\n{messages}disarm\n")
      (flagged_before, unchecked_before) = (flagged.size, unchecked.size)
      for cue, (owner, scripted) in cues {
        if owner != module { continue }
        start = "m{module} q{cue} {Seconds.units(scripted)}"
        if not said.advances() {
          unchecked.push("{start} module unestimated")
          continue
        }

        (numerator, denominator) = said.corrected(cue)
        shown_row = shown.first_where(row => row.starts_with(start))
        time = nearest(
          numerator,
          denominator,
          above => flagged_row(start, scripted, above, tolerance) == shown_row,
        )
        if flagged_row(start, scripted, time, tolerance) is some(row) {
          flagged.push(row)
        } else if said.is_out_of_reach(scripted) {
          unchecked.push("{start} too long after its last pulse")
        }
      }

      (off, unsure) = (flagged.size - flagged_before, unchecked.size - unchecked_before)
      outcome = if said.pulses.size < 2 {
        "unestimated"
      } else if not said.advances() {
        "unestimated, clock didn't advance"
      } else if off > 0 and unsure > 0 {
        "{off} flagged, {unsure} not checked"
      } else if off > 0 {
        "{off} flagged"
      } else if unsure > 0 {
        "{unsure} not checked"
      } else {
        "within tolerance"
      }

      if outcome == "within tolerance" { passed += 1 }
      row = run.stdout.lines()[1 + module].words().list()
      expect row[..2].join(" ") == "m{module} {said.pulses.size}/{pulses_sent}"
      expect row[4..].join(" ") == "{cues.count(cue => cue.0 == module)} {outcome}"

      // Without jitter, any two pulses give away the clock's true offset and drift.
      if said.pulses.size >= 2 and model.jitter is none {
        expect row[2].to_float() == F64(model.offset) / 1000.0
        expect row[3].to_float() == F64(model.drift_ppm)
      }
    }

    expect shown == flagged
    expect rows_of(run.stdout, "Not checked") == unchecked
    expect run.exit_code == if passed == 3 { 0 } else { 1 }

    verdict = if passed == 3 { "PASS" } else { "FAIL" }
    within = cues.size - flagged.size - unchecked.size
    limit = Millis.units(tolerance).text().without_trailing_zeros()
    expect run.stdout.ends_with(
      "\n{verdict}: {within.with_noun("cue", "cues")} within {limit} ms, {flagged.size} flagged, "
        + "{unchecked.size} not checked. {passed} of 3 modules passed.\n"
    )
  })
}
