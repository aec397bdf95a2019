// Words the advice on trims for the crew.
import ./show { Show }
import ./trimming { Advice, Outcome }
import ./units { Millis }
import ./wording { Row, fault_text, shows, signed, table_text }

// The cells of the table, without its headings, and the last line.
pub type TrimReport {
  pub readonly rows: List<Row>,
  pub readonly summary: Text,
  pub readonly passes: Bool,
}
  claim @summary.starts_with(if @passes { "PASS " } else { "FAIL " })

fn outcome_text(show: Show, outcome: Outcome) -> Text {
  claim (result == "within tolerance") == (outcome is :within_tolerance)
  claim (result == "trimmed") == (outcome is :trimmed)

  match outcome {
    :within_tolerance => "within tolerance"
    :unchecked(none) => "can't be checked"
    :unchecked(some(fault)) => "can't be checked, {fault_text(fault)}"
    :too_far_apart => "errors too far apart"
    :too_large => "needs too large a trim"
    :still_flagged(cue) => "cue {show.cues[cue].name} is flagged even when trimmed"
    :fails_rounded => "fails once its trim is rounded"
    :trimmed => "trimmed"
  }
}

fn module_row(show: Show, name: Str, advice: Advice) -> Row {
  [
    name,
    signed(advice.trim.text()),
    advice.errors.map(errors => signed(Millis.units(errors.earliest).text())) else "-",
    advice.errors.map(errors => signed(Millis.units(errors.latest).text())) else "-",
    outcome_text(show, advice.outcome),
  ]
}

pub fn TrimReport.new(show: Show, advice: [Advice]) -> TrimReport {
  // Each module has a row, which begins with its name and ends with its result.
  claim result.rows.size == advice.size
  claim every module, row in result.rows {
    row is [name, _, _, _, outcome]
      and name == show.modules[module].name
      and outcome == outcome_text(show, advice[module].outcome)
      and (outcome == "within tolerance") == (advice[module].outcome is :within_tolerance)
      and (outcome == "trimmed") == (advice[module].outcome is :trimmed)
  }

  claim result.passes == every one in advice { one.outcome.counts_as_passed() }

  var rows = List<Row>()
  for module, one in advice { rows.push(module_row(show, show.modules[module].name, one)) }

  trimmed = advice.count(one => one.outcome is :trimmed)
  passed = advice.count(one => one.outcome is :within_tolerance | :trimmed)
  passes = passed == advice.size
  var summary: Text = if passes { "PASS with these trims: " } else { "FAIL with these trims: " }
  summary += "{trimmed.with_commas()} trimmed. "
  summary += "{passed.with_commas()} of {advice.size.with_noun("module", "modules")} passed."
  TrimReport { rows, summary, passes }
}

const headings: Row = ["MODULE", "TRIM (ms)", "EARLIEST (ms)", "LATEST (ms)", "RESULT"]

pub fn TrimReport.text(self) -> Text {
  claim shows(result, @rows) and result.ends_with("\n{@summary}\n")

  table_text(headings, @rows, [:left, :right, :right, :right]) + "\n{@summary}\n"
}
