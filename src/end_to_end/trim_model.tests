// Compares `trim` with what `check` says of each trim, on generated shows.
import random
import server/scenarios { CommandResult, read_file, run_command, write_file }
import ../main { with_files }
import ../units { Millis, Seconds }
import ./output { is_pass, listed, micros_of, module_row, rows_of }
import ./shows { DrawnCue, Model, Owner, field_with_trims, realistic_show, script_with, timed }

// What `check` says about one module. Its errors are in microseconds, and in the script's order.
pub data Checked { errors: List<Int>, first_flagged: Text?, is_checked: Bool }

pub fn Checked.passes(self) -> Bool { @is_checked and @first_flagged is none }

pub fn Checked.is_too_far_apart(self, tolerance: Int) -> Bool {
  @is_checked and @errors.any(one => @errors.any(other => one - other > 2 * tolerance))
}

// Checks a field of the modules m0, m1 and m2. With no tolerance, every error but 0 is listed.
pub fn check_each(field: Str, owners: [Owner], tolerance: Int) -> List<Checked> {
  report = run_command("check script {field} --tolerance {tolerance}us").stdout
  every_error = rows_of(run_command("check script {field} --tolerance 0s").stdout, "Flagged")
  List.filled_by(3, module => {
    result = report.lines()[1 + module]
    var errors = List<Int>()
    for cue, owner in owners {
      if owner != module or result.contains("unestimated") { continue }
      row = every_error.first_where(row => row.starts_with("m{module} q{cue} "))
      errors.push(row.map(cells => micros_of(cells.words().list()[4])) else 0)
    }

    Checked {
      errors,
      first_flagged: listed(report, "Flagged")
        .first_where(row => row.starts_with("m{module} "))
        .map(row => copy row[3..]),
      is_checked: not result.contains("unestimated") and not result.contains("not checked"),
    }
  })
}

fn millis_text(micros: Int) -> Text { "{if micros > 0 { "+" } else { "" }}{Millis.units(micros)}" }

// Returns the module's row in the table, with single spaces between its words.
pub fn Checked.row(self, module: Int, trim: Int, result: Str) -> Text {
  range =
    [@errors.min(), @errors.max()].map(error => error.map(micros => millis_text(micros)) else "-")
  "m{module} {millis_text(trim)} {range.join(" ")} {result}"
}

// Returns the result that this dry run settles, if any, and the trim that the module goes on with.
pub fn Checked.next_trim(self, trim: Int, tolerance: Int) -> (Text?, Int) {
  if @passes() { return ("within tolerance", trim) }
  if not @is_checked { return ("can't be checked", trim) }
  if @is_too_far_apart(tolerance) {
    return if trim == 0 { ("errors too far apart", 0) } else { (none, 0) }
  }

  sorted = @errors.sorted()
  (earliest, latest) = (sorted[0], sorted[sorted.size - 1])
  new_trim = trim + (earliest + latest).sign() * ((earliest + latest).abs() / 2)
  if new_trim.abs() > 1_000_000 { ("needs too large a trim", trim) } else { (none, new_trim) }
}

// Returns the result of a module whose new trim was tried in this dry run.
fn Checked.result_of_trial(self, was_too_far_apart: Bool) -> Text {
  if not @is_checked { return "can't be checked" }
  cue = @first_flagged else return "trimmed"
  if was_too_far_apart { "errors too far apart" } else { "cue {cue} is flagged even when trimmed" }
}

pub fn expect_verdict(run: CommandResult, results: [Text]) {
  passed = results.count(result => is_pass(result))
  expect run.exit_code == if passed < 3 { 1 } else { 0 }
  expect run.stdout.ends_with(
    "\n\n{if passed < 3 { "FAIL" } else { "PASS" }} with these trims: "
      + "{results.count(result => result == "trimmed")} trimmed. {passed} of 3 modules passed.\n"
  )
}

// Runs `trim`, compares it with what `check` says of each trim, and returns the modules' results.
fn compare_with_check(modules: [Model], cues: [(Owner, Int)], tolerance: Int) -> List<Text> {
  owners = cues.map(cue => cue.0)
  var trims = modules.map(model => Int(model.trim else 0)), results = List<Text>()
  write_file("script", script_with(cues))
  write_file("field", field_with_trims(modules, trims))

  run = run_command("trim script field --tolerance {tolerance}us --out out")
  first = check_each("field", owners, tolerance)
  proposals = List.filled_by(3, module => first[module].next_trim(trims[module], tolerance))
  write_file("trial", field_with_trims(modules, proposals.map(proposal => proposal.1)))
  trials = check_each("trial", owners, tolerance)
  for module, (settled, new_trim) in proposals {
    trial = trials[module]
    result = settled else trial.result_of_trial(first[module].is_too_far_apart(tolerance))
    if result == "trimmed" { trims[module] = new_trim }
    measured = if result == "trimmed" { trial } else { first[module] }
    expect module_row(run.stdout, module) == measured.row(module, trims[module], result)
    results.push(result)
  }

  passed = results.map(result => is_pass(result))
  expect read_file("out") == field_with_trims(modules, trims)
  expect check_each("out", owners, tolerance).map(checked => checked.passes()) == passed
  expect_verdict(run, results)

  results
}

test "trim agrees with check, and check passes just the modules that trim counted" (
  modules: [Model; 3],
  cues: [DrawnCue; 5],
  tolerance: u16,
) with scenarios {
  with_files("", "", () => _ = compare_with_check(modules, timed(cues), tolerance))
}

test "trim agrees with check on shows that are worth trimming" with scenarios {
  var rng = random.new(1), results = Set<Text>()
  for _ in 0..30 {
    (modules, cues) = realistic_show(edit rng)
    with_files("", "", () => results.extend(compare_with_check(modules, cues, 5000)))
  }

  // These modules are too quick to need too large a trim, but they get every other result.
  for start in ["within", "can't", "errors", "cue", "trimmed"] {
    expect results.any(result => result.starts_with(start))
  }
}

pub type Delay = Int where 0 <= it <= 10_000
type StaleTrim = Int where 0 <= it <= 60_000

// Each of these passes with no trim. It has a cue so near the start that a trim may not move it.
test "a good module is never given up on for its old trim" (modules: [(Delay, StaleTrim, u16); 3])
    with scenarios {
  var script = "cue,module,time_s\n", field = "module,delay_ms,trim_ms\n"
  for n, (delay, trim, opening) in modules {
    script += "1,m{n},{Seconds.units(opening)}\n2,m{n},2\n"
    field += "m{n},{Millis.units(delay)},{Millis.units(trim)}\n"
  }

  with_files(script, field, () => {
    expect run_command("trim script field --out out").exit_code == 0
    expect run_command("check script out").exit_code == 0
  })
}
