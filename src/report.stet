// Words the findings for the crew.
import unicode
import ./answers { Fault }
import ./judge { Finding, Tolerance }
import ./show { Show }
import ./units { Millis, Seconds }

type Row = List<Text>

fn fault_text(fault: Fault) -> Text {
  match fault {
    :bad_reply => "gave a bad reply"
    :not_started(reason) => "couldn't be started ({reason})"
    :timed_out => "timed out"
    :exited(code) => "exited with code {code}"
    :killed(signal) => "was killed by signal {signal}"
  }
}

// Writes a number's sign either way, unless it has been rounded to zero.
fn signed(number: Str) -> Text {
  if number.to_float() == 0.0 { return number.trim_prefix("-") }
  if number.starts_with("-") { number } else { "+{number}" }
}

fn result_text(finding: Finding) -> Text {
  if finding.passes() { return "within tolerance" }

  var problems = List<Text>()
  flagged = finding.judgments.count(judgment => judgment.verdict is :flagged(_))
  missing = finding.judgments.count(judgment => judgment.verdict is :no_fire_time)
  if finding.estimate is none { problems.push("unestimated") }
  if flagged > 0 { problems.push("{flagged} flagged") }
  if missing > 0 { problems.push("{missing} not checked") }
  if finding.fault is some(fault) { problems.push(fault_text(fault)) }
  problems.join(", ")
}

fn module_table(show: Show, findings: [Finding], pulses_sent: Size) -> Text {
  var rows: List<Row> = [["MODULE", "PULSES", "OFFSET (ms)", "DRIFT (ppm)", "CUES", "RESULT"]]
  for module, finding in findings {
    rows.push([
      show.modules[module].name,
      "{finding.usable_pulses}/{pulses_sent}",
      finding.estimate.map(clock => signed(clock.offset_ms().to_fixed(3))) else "-",
      finding.estimate.map(clock => signed(clock.drift_ppm().to_fixed(1))) else "-",
      "{finding.judgments.size}",
      result_text(finding),
    ])
  }

  unicode.format_table(rows, [:left, :right, :right, :right, :right])
}

// A list of cues under a title, or nothing if there are no cues.
fn section(title: Str, headings: Row, rows: [Row], alignments: [unicode.Align]) -> Text {
  if rows.is_empty() { return "" }
  all_rows: List<Row> = [["MODULE", "CUE", "SCRIPTED (s)"] + headings] + rows
  "\n{title}:\n{unicode.format_table(all_rows, alignments)}"
}

pub fn report(show: Show, findings: [Finding], pulses_sent: Size, tolerance: Tolerance) -> Text {
  var within = 0, flagged = List<Row>(), unchecked = List<Row>()
  for module, finding in findings {
    for judgment in finding.judgments {
      cue = show.cues[judgment.cue]
      row: Row = [show.modules[module].name, cue.name, Seconds.units(cue.time).text()]
      match judgment.verdict {
        :within(_) => within += 1
        :flagged(time) => {
          error = signed(Millis.units(time - cue.time).text())
          flagged.push(row + [Seconds.units(time).text(), error])
        }
        :unestimated => unchecked.push(row + ["module unestimated"])
        :no_fire_time => unchecked.push(row + ["no usable fire time"])
      }
    }
  }

  limit = Millis.units(tolerance).text().without_trailing_zeros()
  var text = module_table(show, findings, pulses_sent)
  text += section("Flagged", ["CORRECTED (s)", "ERROR (ms)"], flagged, [
    :left,
    :left,
    :right,
    :right,
    :right,
  ])
  text += section("Not checked", ["REASON"], unchecked, [:left, :left, :right])
  text += if judge.passes(findings) { "\nPASS: " } else { "\nFAIL: " }
  text += "{within.with_noun("cue", "cues")} within {limit} ms, {flagged.size.with_commas()} flagged, "
  text += "{unchecked.size.with_commas()} not checked. "
  text += "{findings.count(finding => finding.passes()).with_commas()} of "
  text += "{findings.size.with_noun("module", "modules")} passed.\n"
  text
}
