// Decides, from what the modules said, whether each cue would fire on time.
import ./answers { Answers, Fault }
import ./drift { Estimate, Fit }
import ./show { Cue, Show }
import ./units { CorrectedTime, LocalTime, ShowTime }

// In microseconds, either side of the scripted time.
pub type Tolerance = Int where it >= 0

pub type Verdict =
  | within(CorrectedTime)
  | flagged(CorrectedTime)
  | unestimated   // Its module's clock is unknown.
  | no_fire_time  // Its module gave no time for it that could be corrected.
  // It seems on time, but is too long after the last pulse to be sure.
  | out_of_reach(CorrectedTime)

pub fn Verdict.corrected(self) -> CorrectedTime? {
  match self {
    :within(time) | :flagged(time) | :out_of_reach(time) => time
    :unestimated | :no_fire_time => none
  }
}

// `cue` is a position in the script.
pub data Judgment { cue: Size, verdict: Verdict }

// What was found out about one module.
pub data Finding {
  usable_pulses: Size,
  estimate: Estimate?,
  fault: Fault?,
  judgments: List<Judgment>,
}

// Whether its cues are in the script's order.
pub spec fn Finding.is_in_order(self) -> Bool {
  every a, one in @judgments {
    every b, other in @judgments { a >= b or one.cue < other.cue }
  }
}

// The time at which the module's answers put the cue, once they're corrected for its clock.
pub spec fn corrected_time(answers: Answers, cue: Size) -> CorrectedTime? {
  (try answers.fit.estimate()).correct(try answers.fire_time(cue))
}

spec fn times_judged(judgments: [Judgment], cue: Int) -> Int {
  judgments.count(judgment => judgment.cue == cue)
}

pub spec fn is_further(time: Int, scripted: Int, tolerance: Int) -> Bool {
  time < scripted - tolerance or time > scripted + tolerance
}

// Whether the time is at most three spans after the module's last usable pulse. Its span runs from
// its first usable pulse to its last.
spec fn is_in_reach(answers: Answers, scripted: Int) -> Bool {
  answers.fit.pulses.first() is some(first)
    and answers.fit.pulses.last() is some(last)
    and scripted - last.sent <= 3 * (last.sent - first.sent)
}

// Whether the cue's own module would fire it further from its scripted time than the tolerance.
pub spec fn is_off(cue: Cue, position: Size, answers: [Answers], tolerance: Tolerance) -> Bool {
  answers.get(cue.owner) is some(said)
    and corrected_time(said, position) is some(time)
    and is_further(time, cue.time, tolerance)
}

// Whether there's no telling if the cue's own module would fire it on time.
pub spec fn is_unchecked(
  cue: Cue,
  position: Size,
  answers: [Answers],
  tolerance: Tolerance,
) -> Bool {
  not (answers.get(cue.owner) is some(said)
    and corrected_time(said, position) is some(time)
    and (is_further(time, cue.time, tolerance) or is_in_reach(said, cue.time)))
}

// Whether the module was estimated, has no fault, and has each of its cues in reach and on time.
pub spec fn is_good(show: Show, module: Size, said: Answers, tolerance: Tolerance) -> Bool {
  said.fit.can_estimate() and said.fault is none and every position, cue in show.cues {
    cue.owner != module
      or (corrected_time(said, position) is some(time)
        and not is_further(time, cue.time, tolerance)
        and is_in_reach(said, cue.time))
  }
}

pub spec fn times_flagged(judgments: [Judgment], cue: Int) -> Int {
  judgments.count(judgment => judgment.cue == cue and judgment.verdict is :flagged(_))
}

pub spec fn times_unchecked(judgments: [Judgment], cue: Int) -> Int {
  judgments.count(
    judgment => judgment.cue == cue
      and judgment.verdict is :unestimated | :no_fire_time | :out_of_reach(_)
  )
}

spec fn is_right(judgment: Judgment, show: Show, answers: Answers, tolerance: Tolerance) -> Bool {
  corrected = corrected_time(answers, judgment.cue)
  show.cues.get(judgment.cue) is some(cue) and match judgment.verdict {
    :within(time) => corrected == time
      and not is_further(time, cue.time, tolerance)
      and is_in_reach(answers, cue.time)
    :flagged(time) => corrected == time and is_further(time, cue.time, tolerance)
    :unestimated => not answers.fit.can_estimate()
    :no_fire_time => answers.fit.can_estimate() and corrected is none
    :out_of_reach(time) => corrected == time
      and not is_further(time, cue.time, tolerance)
      and not is_in_reach(answers, cue.time)
  }
}

fn judge_cue(
  scripted: ShowTime,
  fired: LocalTime?,
  fit: Fit,
  estimate: Estimate?,
  tolerance: Tolerance,
) -> Verdict {
  clock = estimate else return :unestimated
  local = fired else return :no_fire_time
  corrected = clock.correct(local) else return :no_fire_time
  if (corrected - scripted).abs() > tolerance { return :flagged(corrected) }
  if fit.reaches(scripted) { :within(corrected) } else { :out_of_reach(corrected) }
}

fn judge_module(show: Show, module: Size, answers: Answers, tolerance: Tolerance) -> Finding {
  claim result.usable_pulses == answers.fit.usable_pulses and result.fault == answers.fault

  // Each of the module's cues is judged once, and no other module's is.
  claim every position, cue in show.cues {
    times_judged(result.judgments, position) == if cue.owner == module { 1 } else { 0 }
  }

  claim result.is_in_order()

  // A cue is flagged exactly when its corrected time is further off than the tolerance.
  claim every judgment in result.judgments { is_right(judgment, show, answers, tolerance) }

  // No cue that's out of reach is judged to be within tolerance.
  claim every judgment in result.judgments {
    judgment.verdict is not :within(_) or is_in_reach(answers, show.cues[judgment.cue].time)
  }

  claim (result.estimate is not none) == answers.fit.can_estimate()

  // With fewer than two usable pulses, the module is unestimated, and so are all of its cues.
  claim if answers.fit.usable_pulses < 2 {
    result.estimate is none
      and every judgment in result.judgments { judgment.verdict is :unestimated }
  }

  claim result.passes() == is_good(show, module, answers, tolerance)

  estimate = answers.fit.estimate()
  var judgments = List<Judgment>()
  for position, cue in show.cues {
    invariant every other, listed in show.cues {
      times_judged(judgments, other)
        == if other < position and listed.owner == module { 1 } else { 0 }
    }

    if cue.owner != module { continue }
    verdict = judge_cue(cue.time, answers.fire_time(position), answers.fit, estimate, tolerance)
    judgments.push(Judgment { cue: position, verdict })
  }

  Finding { usable_pulses: answers.fit.usable_pulses, estimate, fault: answers.fault, judgments }
}

// Takes each module's answers, and returns a finding for each.
pub fn judge(show: Show, answers: [Answers], tolerance: Tolerance) -> List<Finding> {
  require answers.size == show.modules.size
  claim result.size == show.modules.size
  claim every module, finding in result {
    identical(finding, judge_module(show, module, answers[module], tolerance))
  }

  claim every module, finding in result {
    finding.passes() == is_good(show, module, answers[module], tolerance)
      and (finding.estimate is not none) == answers[module].fit.can_estimate()
      and finding.fault == answers[module].fault
      and finding.is_in_order()
  }

  // The next two spell out the rule that a show never passes with a module or a cue that's
  // unchecked, or a cue that's off. They don't use `is_good`, so they'd catch a slip in it.
  claim if passes(result) {
    every said in answers { said.fit.usable_pulses >= 2 and said.fault is none }
  }

  claim if passes(result) {
    every position, cue in show.cues {
      corrected_time(answers[cue.owner], position) is some(time)
        and not is_further(time, cue.time, tolerance)
        and is_in_reach(answers[cue.owner], cue.time)
    }
  }

  // A show passes exactly when there's nothing wrong with it.
  claim passes(result) == every module, said in answers { is_good(show, module, said, tolerance) }

  claim every position, cue in show.cues {
    judgments = result[cue.owner].judgments
    times_flagged(judgments, position)
        == if is_off(cue, position, answers, tolerance) { 1 } else { 0 }
      and times_unchecked(judgments, position)
        == if is_unchecked(cue, position, answers, tolerance) { 1 } else { 0 }
  }

  var findings = List<Finding>()
  for module, said in answers { findings.push(judge_module(show, module, said, tolerance)) }

  findings
}

pub fn Finding.passes(self) -> Bool {
  @estimate is not none
    and @fault is none
    and @judgments.all(judgment => judgment.verdict is :within(_))
}

pub fn passes(findings: [Finding]) -> Bool { findings.all(finding => finding.passes()) }
