// Finds the trim that would centre each module's errors, and keeps it only if it passes a dry run.
import ./broadcast { Broadcast }
import ./judge { Finding, Judgment, Tolerance }
import ./rehearsal { Jobs }
import ./show { Show, Trim }
import ./units { Millis, max_micros }

// A cue's corrected time less its scripted time, in microseconds.
type Error = Int where -4001 * max_micros <= it <= 4000 * max_micros

// The least and greatest errors among a module's cues that have a corrected time.
pub data Errors { earliest: Error, latest: Error }

pub type Outcome =
  | within_tolerance
  | unchecked
  | too_far_apart
  | too_large
  | still_flagged(cue: Size)
  | trimmed

// What the crew is told about one module. `errors` were measured with `trim`.
pub data Advice { trim: Trim, errors: Errors?, outcome: Outcome }

// What the first dry run says about a module: its outcome, or a new trim for the second.
type Proposal = settled(Outcome) | trial(Trim)

// The cue's error, if it has a corrected time.
spec fn error_in(show: Show, judgment: Judgment) -> Int? {
  (:within(time) | :flagged(time) | :out_of_reach(time)) = judgment.verdict else return none
  time - (try show.cues.get(judgment.cue)).time
}

spec fn are_errors_of(errors: Errors?, show: Show, finding: Finding) -> Bool {
  range = errors
    else return every judgment in finding.judgments { error_in(show, judgment) is none }
  (any judgment in finding.judgments { error_in(show, judgment) == range.earliest })
    and (any judgment in finding.judgments { error_in(show, judgment) == range.latest })
    and every judgment in finding.judgments {
      if error_in(show, judgment) is some(error) { range.earliest <= error <= range.latest }
    }
}

spec fn cant_be_checked(finding: Finding) -> Bool {
  finding.estimate is none or finding.fault is not none or any judgment in finding.judgments {
    judgment.verdict is :unestimated | :no_fire_time | :out_of_reach(_)
  }
}

// The old trim plus the midpoint of the errors, which is rounded toward zero. It's in microseconds.
spec fn centred(trim: Trim, errors: Errors) -> Int {
  sum = errors.earliest + errors.latest
  trim.units + if sum < 0 { -(-sum).floor_div(2) } else { sum.floor_div(2) }
}

// The first four rules, in their order. `errors` are the finding's.
spec fn is_proposed(
  proposal: Proposal,
  finding: Finding,
  errors: Errors?,
  trim: Trim,
  tolerance: Tolerance,
) -> Bool {
  if finding.passes() { return proposal is :settled(:within_tolerance) }
  if cant_be_checked(finding) { return proposal is :settled(:unchecked) }
  range = errors else return false
  if range.latest - range.earliest > 2 * tolerance { return proposal is :settled(:too_far_apart) }
  if centred(trim, range).abs() > 1_000_000 { return proposal is :settled(:too_large) }
  proposal is :trial(new_trim) and new_trim.units == centred(trim, range)
}

// The last three rules.
spec fn is_outcome_of(outcome: Outcome, trial: Finding) -> Bool {
  match outcome {
    :unchecked => cant_be_checked(trial)
    :still_flagged(cue) => not cant_be_checked(trial)
      and (any judgment in trial.judgments {
        judgment.cue == cue and judgment.verdict is :flagged(_)
      })
      and every judgment in trial.judgments {
        judgment.cue >= cue or judgment.verdict is :within(_)
      }
    :trimmed => trial.passes()
    :within_tolerance | :too_far_apart | :too_large => false
  }
}

fn errors_of(show: Show, finding: Finding) -> Errors? {
  claim are_errors_of(result, show, finding)

  var errors = List<Error>()
  for done, judgment in finding.judgments {
    invariant every one in finding.judgments[..done] {
      if error_in(show, one) is some(error) { errors.has(error) }
    }

    invariant every error in errors {
      any one in finding.judgments { error_in(show, one) == error }
    }

    if judgment.verdict.corrected() is some(time) {
      errors.push(time - show.cues[judgment.cue].time)
    }
  }

  Errors { earliest: try errors.min(), latest: try errors.max() }
}

fn is_checked(finding: Finding) -> Bool {
  finding.estimate is not none
    and finding.fault is none
    and finding.judgments.all(judgment => judgment.verdict is :within(_) | :flagged(_))
}

fn propose(show: Show, finding: Finding, trim: Trim, tolerance: Tolerance) -> Proposal {
  claim is_proposed(result, finding, errors_of(show, finding), trim, tolerance)

  if finding.passes() { return :settled(:within_tolerance) }
  if not is_checked(finding) { return :settled(:unchecked) }

  errors = errors_of(show, finding) else panic("a flagged cue has a corrected time")
  if errors.latest - errors.earliest > 2 * i128(tolerance) { return :settled(:too_far_apart) }

  midpoint = (errors.earliest + errors.latest) / 2
  :trial(Trim.of(Millis.units(trim.units + midpoint)) else return :settled(:too_large))
}

fn outcome_of_trial(trial: Finding) -> Outcome {
  claim if trial.is_in_order() { is_outcome_of(result, trial) }

  if not is_checked(trial) { return :unchecked }

  flagged = trial.judgments.first_where(judgment => judgment.verdict is :flagged(_))
  if flagged is some(judgment) { :still_flagged(judgment.cue) } else { :trimmed }
}

// `first` was found with the module's old trim, and `trial` with the one that was proposed, if any.
fn conclude(
  show: Show,
  old_trim: Trim,
  first: Finding,
  proposal: Proposal,
  trial: Finding,
) -> Advice {
  outcome = match proposal {
    :settled(settled) => settled
    :trial(_) => outcome_of_trial(trial)
  }

  if proposal is :trial(trim) and outcome is :trimmed {
    Advice { trim, errors: errors_of(show, trial), outcome }
  } else {
    Advice { trim: old_trim, errors: errors_of(show, first), outcome }
  }
}

// Runs the show, and then runs it again on the modules that have a new trim to try.
pub fn advise(show: Show, broadcast: Broadcast, jobs: Jobs, tolerance: Tolerance) -> List<Advice> {
  findings = judge.judge(show, rehearsal.rehearse(show.modules, broadcast, jobs), tolerance)
  var proposals = List<Proposal>(), retrimmed = show.modules, left_out = Set<Size>()
  for module, finding in findings {
    proposal = propose(show, finding, show.modules[module].hardware.trim(), tolerance)
    match proposal {
      :settled(_) => left_out.add(module)
      :trial(trim) => retrimmed[module].hardware.trim_ms = trim
    }

    proposals.push(proposal)
  }

  trials = judge.judge(show, rehearsal.rehearse(retrimmed, broadcast, jobs, left_out), tolerance)
  var advice = List<Advice>()
  for module, proposal in proposals {
    old_trim = show.modules[module].hardware.trim()
    advice.push(conclude(show, old_trim, findings[module], proposal, trials[module]))
  }

  advice
}
