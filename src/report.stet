// Words the findings for the crew, as the report that `check` prints.
import ./answers { Answers }
import ./judge {
  Finding, Judgment, Tolerance, is_good, is_off, is_unchecked, times_flagged, times_unchecked,
}
import ./show { Cue, Show }
import ./units { Millis, Seconds }
import ./wording { Row, fault_text, is_other_problem, shows, signed, table_text }

// The cells of the report's three tables, without their headings, and its last line.
pub type Report {
  pub readonly modules: List<Row>,
  pub readonly flagged: List<Row>,
  pub readonly unchecked: List<Row>,
  pub readonly summary: Text,
  pub readonly passes: Bool,
}
  claim @summary.starts_with(if @passes { "PASS: " } else { "FAIL: " })

data CueRows { flagged: List<Row> = [], unchecked: List<Row> = [] }

// Whether the row begins with the name of the module that owns the cue, and then the cue's.
spec fn is_about(row: Row, show: Show, cue: Cue) -> Bool {
  row.size >= 2 and show.modules.get(cue.owner)?.name == row[0] and row[1] == cue.name
}

spec fn times_listed(rows: [Row], show: Show, cue: Cue) -> Int {
  rows.count(row => is_about(row, show, cue))
}

// Whether the cue at this position has a row for each of these judgments that calls for one.
spec fn CueRows.lists(self, show: Show, position: Int, cue: Cue, judgments: [Judgment]) -> Bool {
  times_listed(@flagged, show, cue) == times_flagged(judgments, position)
    and times_listed(@unchecked, show, cue) == times_unchecked(judgments, position)
}

spec fn are_all_cues(rows: [Row], show: Show) -> Bool {
  every row in rows {
    any cue in show.cues { is_about(row, show, cue) }
  }
}

fn result_text(finding: Finding) -> Text {
  claim (result == "within tolerance") == finding.passes()
  claim result.starts_with("unestimated") == (finding.estimate is none)
  claim result.starts_with("unestimated, clock didn't advance")
    == (finding.estimate is none and finding.usable_pulses >= 2)

  if finding.passes() { return "within tolerance" }

  var problems = List<Text>()
  flagged = finding.judgments.count(judgment => judgment.verdict is :flagged(_))
  unchecked =
    finding.judgments.count(judgment => judgment.verdict is :no_fire_time | :out_of_reach(_))
  if finding.estimate is none {
    problems.push("unestimated")
    if finding.usable_pulses >= 2 { problems.push("clock didn't advance") }
  }

  if flagged > 0 { problems.push("{flagged} flagged") }
  if unchecked > 0 { problems.push("{unchecked} not checked") }
  if finding.fault is some(fault) { problems.push(fault_text(fault)) }

  // With too few pulses, what follows "unestimated" can't be taken for a stopped clock.
  prove problems.size < 2 or problems.join(", ").starts_with(problems[0] + ", " + problems[1])
  prove if finding.estimate is none and finding.usable_pulses < 2 and problems.size >= 2 {
    is_other_problem(problems[1])
  }

  problems.join(", ")
}

fn module_row(name: Str, finding: Finding, pulses_sent: Size) -> Row {
  [
    name,
    "{finding.usable_pulses}/{pulses_sent}",
    finding.estimate.map(clock => signed(clock.offset_ms().to_fixed(3))) else "-",
    finding.estimate.map(clock => signed(clock.drift_ppm().to_fixed(1))) else "-",
    "{finding.judgments.size}",
    result_text(finding),
  ]
}

fn cue_rows(show: Show, findings: [Finding]) -> CueRows {
  proved require show.has_distinct_cues() and findings.size == show.modules.size
  proved require every module, finding in findings {
    every judgment in finding.judgments { show.cues.get(judgment.cue)?.owner == module }
  }

  claim every position, cue in show.cues {
    result.lists(show, position, cue, findings[cue.owner].judgments)
  }

  claim are_all_cues(result.flagged, show) and are_all_cues(result.unchecked, show)

  var rows = CueRows {}
  for module, finding in findings {
    invariant every position, cue in show.cues {
      own = findings[cue.owner].judgments
      rows.lists(show, position, cue, if cue.owner < module { own } else { [] })
    }

    for done, judgment in finding.judgments {
      invariant every position, cue in show.cues {
        own = findings[cue.owner].judgments
        listed = if cue.owner < module { own.size } else if cue.owner == module { done } else { 0 }
        rows.lists(show, position, cue, own[..listed])
      }

      cue = show.cues[judgment.cue]
      row: Row = [show.modules[module].name, cue.name, Seconds.units(cue.time).text()]
      match judgment.verdict {
        :within(_) => {}
        :flagged(time) => {
          error = signed(Millis.units(time - cue.time).text())
          rows.flagged.push(row + [Seconds.units(time).text(), error])
        }
        :unestimated => rows.unchecked.push(row + ["module unestimated"])
        :no_fire_time => rows.unchecked.push(row + ["no usable fire time"])
        :out_of_reach(_) => rows.unchecked.push(row + ["too long after its last pulse"])
      }
    }
  }

  rows
}

fn totals_text(findings: [Finding], rows: CueRows, tolerance: Tolerance) -> Text {
  within =
    findings.sum(finding => finding.judgments.count(judgment => judgment.verdict is :within(_)))
  limit = Millis.units(tolerance).text().without_trailing_zeros()
  var text = "{within.with_noun("cue", "cues")} within {limit} ms, "
  text += "{rows.flagged.size.with_commas()} flagged, {rows.unchecked.size.with_commas()} not checked. "
  text += "{findings.count(finding => finding.passes()).with_commas()} of "
  text += "{findings.size.with_noun("module", "modules")} passed."
  text
}

// Judges each module's answers, and reports on the show.
pub fn Report.new(
  show: Show,
  answers: [Answers],
  pulses_sent: Size,
  tolerance: Tolerance,
) -> Report {
  proved require show.has_distinct_cues() and answers.size == show.modules.size

  // A cue that's off, or can't be checked, is listed once under its own module. No other is listed.
  claim every position, cue in show.cues {
    times_listed(result.flagged, show, cue)
      == if is_off(cue, position, answers, tolerance) { 1 } else { 0 }
  }

  claim every position, cue in show.cues {
    times_listed(result.unchecked, show, cue)
      == if is_unchecked(cue, position, answers, tolerance) { 1 } else { 0 }
  }

  claim are_all_cues(result.flagged, show) and are_all_cues(result.unchecked, show)

  // Each module has a row, which begins with its name and ends with its result.
  claim result.modules.size == show.modules.size
  claim every module, row in result.modules {
    row is [name, _, _, _, _, outcome]
      and name == show.modules[module].name
      and (outcome == "within tolerance") == is_good(show, module, answers[module], tolerance)
      and outcome.starts_with("unestimated") == not answers[module].fit.can_estimate()
      and outcome.starts_with("unestimated, clock didn't advance")
        == (answers[module].fit.usable_pulses >= 2 and not answers[module].fit.can_estimate())
  }

  // This spells out SPEC.md's rule on fewer than two usable pulses. It doesn't use `can_estimate`,
  // so it would catch a slip in that.
  claim every module, row in result.modules {
    if answers[module].fit.usable_pulses < 2 {
      row is [_, _, _, _, _, outcome] and outcome.starts_with("unestimated")
    }
  }

  claim result.passes == every module, said in answers { is_good(show, module, said, tolerance) }

  findings = judge.judge(show, answers, tolerance)
  var modules = List<Row>()
  for module, finding in findings {
    modules.push(module_row(show.modules[module].name, finding, pulses_sent))
  }

  rows = cue_rows(show, findings)
  passes = judge.passes(findings)
  totals = totals_text(findings, rows, tolerance)
  summary = if passes { "PASS: {totals}" } else { "FAIL: {totals}" }
  Report { modules, flagged: rows.flagged, unchecked: rows.unchecked, summary, passes }
}

const module_headings: Row = ["MODULE", "PULSES", "OFFSET (ms)", "DRIFT (ppm)", "CUES", "RESULT"]
const flagged_headings: Row = ["MODULE", "CUE", "SCRIPTED (s)", "CORRECTED (s)", "ERROR (ms)"]
const unchecked_headings: Row = ["MODULE", "CUE", "SCRIPTED (s)", "REASON"]

pub fn Report.text(self) -> Text {
  claim shows(result, @modules)
  claim @flagged.is_empty() or shows(result, @flagged)
  claim @unchecked.is_empty() or shows(result, @unchecked)
  claim result.ends_with("\n{@summary}\n")

  var text = table_text(module_headings, @modules, [:left, :right, :right, :right, :right])
  if not @flagged.is_empty() {
    text += "\nFlagged:\n"
    text += table_text(flagged_headings, @flagged, [:left, :left, :right, :right, :right])
  }

  if not @unchecked.is_empty() {
    text += "\nNot checked:\n"
    text += table_text(unchecked_headings, @unchecked, [:left, :left, :right])
  }

  text + "\n{@summary}\n"
}
