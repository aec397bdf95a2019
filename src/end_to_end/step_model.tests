// Compares `trim --step` with `trim` alone and with `check`, on generated shows.
import random
import server/scenarios { read_file, run_command, write_file }
import ../main { with_files }
import ../steps { Step }
import ../units { Millis, Seconds }
import ./output { advice_in, is_pass, module_row }
import ./shows {
  DrawnCue, Micros, Model, Owner, field_with_trims, realistic_show, script_with, timed,
}
import ./trim_model { Checked, Delay, check_each, expect_verdict }

fn nearest_multiple(trim: Int, step: Int) -> Int {
  below = trim.floor_div(step) * step
  [below, below + step]
      .filter(multiple => multiple.abs() <= 1_000_000)
      .min_by(multiple => ((multiple - trim).abs(), multiple.abs()))
    else panic("one of them is nearer to zero than the trim")
}

// Returns the trim and the result that a module should get, given its `exact` result without a
// step. `trim` is its trim from there and `old_trim` the field's, both rounded. `retest` is what
// `check` says of it with `trim`, and `check_with` asks about any other.
fn expected_with_step(
  exact: Str,
  trim: Int,
  old_trim: Int,
  retest: Checked,
  tolerance: Int,
  step: Int,
  check_with: fn(Int) -> Checked,
) -> (Int, Text) {
  if exact == "can't be checked" { return (trim, exact) }
  if retest.passes() {
    return (trim, if exact == "trimmed" { exact } else { "within tolerance" })
  }

  // Whichever way it comes to fail, a module that's good without the step isn't blamed.
  failure = if not is_pass(exact) {
    exact
  } else if retest.is_checked {
    "fails once its trim is rounded"
  } else {
    "can't be checked"
  }

  // Its new trim has failed, so it goes back to the old one.
  if trim != old_trim {
    return (old_trim, if check_with(old_trim).passes() { "within tolerance" } else { failure })
  }

  // Its old trim has failed. Only a module that was within tolerance may try a trim other than 0.
  (settled, new_trim) = retest.next_trim(trim, tolerance)
  may_try = exact == "within tolerance" or retest.is_too_far_apart(tolerance)
  if settled is not none or not may_try { return (trim, failure) }

  tried = nearest_multiple(new_trim, step)
  trial = check_with(tried)
  if trial.passes() { return (tried, "trimmed") }
  (trim, if trial.is_checked { failure } else { "can't be checked" })
}

// Runs `trim --step`, and compares it with `trim` alone and with what `check` says of each rounded
// trim. Returns each module's result without the step and with it.
fn compare_steps(
  modules: [Model],
  cues: [(Owner, Int)],
  tolerance: Int,
  step: Int,
) -> List<(Text, Text)> {
  owners = cues.map(cue => cue.0)
  old_trims = modules.map(model => Int(model.trim else 0))
  write_file("script", script_with(cues))
  write_file("field", field_with_trims(modules, old_trims))

  command = "trim script field --tolerance {tolerance}us"
  output = run_command(command).stdout
  exact = List.filled_by(3, module => advice_in(output, module))
  rounded = exact.map(((trim, _)) => nearest_multiple(trim, step))
  write_file("rounded", field_with_trims(modules, rounded))

  var trims = List<Int>(), results = List<Text>()
  for module, retest in check_each("rounded", owners, tolerance) {
    old_trim = nearest_multiple(old_trims[module], step)
    (trim, result) = expected_with_step(
      exact[module].1,
      rounded[module],
      old_trim,
      retest,
      tolerance,
      step,
      other => {
        var others = copy rounded
        others[module] = other
        write_file("other", field_with_trims(modules, others))
        check_each("other", owners, tolerance)[module]
      },
    )
    trims.push(trim)
    results.push(result)
  }

  run = run_command("{command} --step {step}us --out out")
  expect read_file("out") == field_with_trims(modules, trims)
  expect_verdict(run, results)
  for module, checked in check_each("out", owners, tolerance) {
    expect checked.passes() == is_pass(results[module])
    expect module_row(run.stdout, module) == checked.row(module, trims[module], results[module])
  }

  List.filled_by(3, module => (exact[module].1, results[module]))
}

test "with a step, check still passes just the modules that trim counted" (
  modules: [Model; 3],
  cues: [DrawnCue; 5],
  tolerance: u16,
  step: Step,
) with scenarios {
  with_files("", "", () => _ = compare_steps(modules, timed(cues), tolerance, step))
}

test "a step agrees with check on shows that are worth trimming" with scenarios {
  var rng = random.new(1), changes = Set<Text>()
  for _ in 0..60 {
    (modules, cues) = realistic_show(edit rng)
    step = rng.between(1, 40_000)
    with_files("", "", () => {
      for (exact, result) in compare_steps(modules, cues, 8000, step) {
        changes.add("{exact.cut(' ').0} to {result.cut(' ').0}")
      }
    })
  }

  // Rounding makes some of these modules fail. The next test has some that it makes pass.
  for change in ["trimmed to fails", "within to fails", "within to trimmed"] {
    expect changes.has(change)
  }
}

// These fast clocks gain 15 ms between pulses, so a cue that's aimed before 5.015 s fires early.
// m0's new trim does that once it's rounded, and m2's even when it's exact. m1 has an early cue.
test "a module is counted if its old trim passes once it's rounded, whatever its new one does"
    with scenarios {
  perfect = Model {
    offset: 0,
    drift_ppm: 0,
    jitter: none,
    delay: 0,
    loss_percent: 0,
    deaf_from_s: none,
    trim: none,
  }

  modules = [
    Model { ..perfect, drift_ppm: 15_000, delay: 15_700, trim: 9000 },
    Model { ..perfect, delay: 15_000, trim: 24_000 },
    Model { ..perfect, drift_ppm: 15_000, delay: 15_500, trim: 9000 },
  ]
  cues: List<(Owner, Int)> = [(0, 5_031_000), (1, 9500), (1, 5_000_000), (2, 5_027_000)]
  with_files("", "", () => {
    expect compare_steps(modules, cues, 5500, 10_000) == [
      ("trimmed", "within tolerance"),
      ("errors too far apart", "within tolerance"),
      ("cue q3 is flagged even when trimmed", "within tolerance"),
    ]
  })
}

// Each of these passes without a step. Rounding can leave it late, early, with errors too far apart
// or needing too large a trim.
test "a good module is never blamed for a step" (modules: [(Micros, Delay, Bool); 3], step: Step)
    with scenarios {
  var script = "cue,module,time_s\n", field = "module,delay_ms,trim_ms\n"
  for n, (trim, late, is_set) in modules {
    script += "1,m{n},{Seconds.units(trim)}\n2,m{n},2\n"
    delay = Millis.units(if is_set { trim + late } else { trim })
    field += "m{n},{delay},{Millis.units(if is_set { trim } else { 0 })}\n"
  }

  with_files(script, field, () => {
    expect run_command("trim script field").exit_code == 0
    output = run_command("trim script field --step {step}us").stdout
    for module in 0..3 {
      (_, result) = advice_in(output, module)
      expect is_pass(result) or result == "fails once its trim is rounded"
    }
  })
}
