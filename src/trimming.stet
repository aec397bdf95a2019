// Finds the trim that would centre each module's errors, and keeps it only if it passes a dry run.
import ./answers { Fault }
import ./broadcast { Broadcast }
import ./judge { Finding, Judgment, Tolerance }
import ./rehearsal { Jobs }
import ./show { Show, Trim }
import ./trials { has_had, has_passed, run_with }
import ./units { Millis, max_micros }

// A cue's corrected time less its scripted time, in microseconds.
type Error = Int where -4001 * max_micros <= it <= 4000 * max_micros

// The least and greatest errors among a module's cues that have a corrected time.
pub data Errors { earliest: Error, latest: Error }

pub type Outcome =
  | within_tolerance
  | unchecked(Fault?)  // It has the module's first fault in any of the dry runs.
  | too_far_apart
  | too_large
  | still_flagged(cue: Size)
  | fails_rounded  // It passes without a step.
  | trimmed

// Only claims use this, so that a slip in the code that counts the modules can't change it too.
pub spec fn Outcome.counts_as_passed(self) -> Bool { self is :within_tolerance | :trimmed }

// What the crew is told about one module. `errors` were measured with `trim`.
pub data Advice { trim: Trim, errors: Errors?, outcome: Outcome }

// What the first dry run says about a module: its outcome, or a new trim for the second.
pub type Proposal =
  | settled(Outcome)
  | trial(Trim)
  // A trial of 0. The old trim may be what spread the errors, as it can't move an opening cue.
  | removal

fn Proposal.trim(self) -> Trim? {
  match self {
    :settled(_) => none
    :trial(trim) => trim
    :removal => 0
  }
}

// The cue's error, if it has a corrected time.
spec fn error_in(show: Show, judgment: Judgment) -> Int? {
  (:within(time) | :flagged(time) | :out_of_reach(time)) = judgment.verdict else return none
  time - (try show.cues.get(judgment.cue)).time
}

pub spec fn are_errors_of(errors: Errors?, show: Show, finding: Finding) -> Bool {
  range = errors
    else return every judgment in finding.judgments { error_in(show, judgment) is none }
  (any judgment in finding.judgments { error_in(show, judgment) == range.earliest })
    and (any judgment in finding.judgments { error_in(show, judgment) == range.latest })
    and every judgment in finding.judgments {
      if error_in(show, judgment) is some(error) { range.earliest <= error <= range.latest }
    }
}

spec fn cant_be_checked(finding: Finding) -> Bool {
  finding.estimate is none or finding.fault is not none or any judgment in finding.judgments {
    judgment.verdict is :unestimated | :no_fire_time | :out_of_reach(_)
  }
}

// The old trim plus the midpoint of the errors, which is rounded toward zero. It's in microseconds.
spec fn centred(trim: Trim, errors: Errors) -> Int {
  sum = errors.earliest + errors.latest
  trim.units + if sum < 0 { -(-sum).floor_div(2) } else { sum.floor_div(2) }
}

// Whether this is what a dry run with the old trim calls for. The earliest case that applies wins.
pub spec fn is_proposed(
  proposal: Proposal,
  show: Show,
  finding: Finding,
  trim: Trim,
  tolerance: Tolerance,
) -> Bool {
  if finding.passes() { return proposal is :settled(:within_tolerance) }
  if cant_be_checked(finding) { return proposal == :settled(:unchecked(finding.fault)) }
  any errors: Errors {
    are_errors_of(errors, show, finding)
      and if errors.latest - errors.earliest > 2 * tolerance {
        if trim == 0 { proposal is :settled(:too_far_apart) } else { proposal is :removal }
      } else if centred(trim, errors).abs() > 1_000_000 {  // README.md's limit, not the code's.
        proposal is :settled(:too_large)
      } else {
        proposal is :trial(new_trim) and new_trim.units == centred(trim, errors)
      }
  }
}

// Whether this is the result of a module whose new trim was tried in this dry run.
spec fn is_outcome_of(outcome: Outcome, trial: Finding) -> Bool {
  match outcome {
    :unchecked(fault) => cant_be_checked(trial) and fault == trial.fault
    :still_flagged(cue) => not cant_be_checked(trial)
      and (any judgment in trial.judgments {
        judgment.cue == cue and judgment.verdict is :flagged(_)
      })
      and every judgment in trial.judgments {
        judgment.cue >= cue or judgment.verdict is :within(_)
      }
    :trimmed => trial.passes()
    :within_tolerance | :too_far_apart | :too_large | :fails_rounded => false
  }
}

// Only a trimmed module has its new trim, and the errors from its trial.
spec fn is_concluded(
  advice: Advice,
  show: Show,
  old_trim: Trim,
  first: Finding,
  proposal: Proposal,
  trial: Finding,
) -> Bool {
  keeps_old = advice.trim == old_trim and are_errors_of(advice.errors, show, first)
  match proposal {
    :settled(outcome) => advice.outcome == outcome and keeps_old
    :trial(trim) => is_outcome_of(advice.outcome, trial)
      and if advice.outcome is :trimmed {
        advice.trim == trim and are_errors_of(advice.errors, show, trial)
      } else {
        keeps_old
      }
    :removal => if trial.passes() {
      advice.outcome is :trimmed and advice.trim == 0 and are_errors_of(advice.errors, show, trial)
    } else if cant_be_checked(trial) {
      advice.outcome == :unchecked(trial.fault) and keeps_old
    } else {
      advice.outcome is :too_far_apart and keeps_old
    }
  }
}

// Whether the first dry run calls for this proposal, and the trial for this advice.
spec fn follows(
  advice: Advice,
  show: Show,
  old_trim: Trim,
  first: Finding,
  proposal: Proposal,
  trial: Finding,
  tolerance: Tolerance,
) -> Bool {
  is_proposed(proposal, show, first, old_trim, tolerance)
    and is_concluded(advice, show, old_trim, first, proposal, trial)
}

fn errors_of(show: Show, finding: Finding) -> Errors? {
  claim are_errors_of(result, show, finding)

  var errors = List<Error>()
  for done, judgment in finding.judgments {
    invariant every one in finding.judgments[..done] {
      if error_in(show, one) is some(error) { errors.has(error) }
    }

    if judgment.verdict.corrected() is some(time) {
      errors.push(time - show.cues[judgment.cue].time)
    }
  }

  Errors { earliest: try errors.min(), latest: try errors.max() }
}

// `finding` has to be from a dry run with this trim.
pub fn advice_from(show: Show, trim: Trim, finding: Finding, outcome: Outcome) -> Advice {
  Advice { trim, errors: errors_of(show, finding), outcome }
}

fn is_checked(finding: Finding) -> Bool {
  finding.estimate is not none
    and finding.fault is none
    and finding.judgments.all(judgment => judgment.verdict is :within(_) | :flagged(_))
}

pub fn propose(show: Show, finding: Finding, trim: Trim, tolerance: Tolerance) -> Proposal {
  claim is_proposed(result, show, finding, trim, tolerance)

  if finding.passes() { return :settled(:within_tolerance) }
  if not is_checked(finding) { return :settled(:unchecked(finding.fault)) }

  errors = errors_of(show, finding) else panic("a flagged cue has a corrected time")
  if errors.latest - errors.earliest > 2 * i128(tolerance) {
    return if trim == 0 { :settled(:too_far_apart) } else { :removal }
  }

  midpoint = (errors.earliest + errors.latest) / 2
  :trial(Trim.of(Millis.units(trim.units + midpoint)) else return :settled(:too_large))
}

pub fn outcome_of_trial(trial: Finding) -> Outcome {
  claim if trial.is_in_order() { is_outcome_of(result, trial) }

  if not is_checked(trial) { return :unchecked(trial.fault) }

  flagged = trial.judgments.first_where(judgment => judgment.verdict is :flagged(_))
  if flagged is some(judgment) { :still_flagged(judgment.cue) } else { :trimmed }
}

// `first` was found with the module's old trim, and `trial` with the one that was proposed, if any.
fn conclude(
  show: Show,
  old_trim: Trim,
  first: Finding,
  proposal: Proposal,
  trial: Finding,
) -> Advice {
  claim if trial.is_in_order() { is_concluded(result, show, old_trim, first, proposal, trial) }

  outcome = match proposal {
    :settled(settled) => settled
    :removal if outcome_of_trial(trial) is :still_flagged(_) => :too_far_apart
    :trial(_) | :removal => outcome_of_trial(trial)
  }

  if proposal.trim() is some(trim) and outcome is :trimmed {
    advice_from(show, trim, trial, outcome)
  } else {
    advice_from(show, old_trim, first, outcome)
  }
}

// Runs the show, and then runs it again on the modules that have a new trim to try.
pub fn advise(show: Show, broadcast: Broadcast, jobs: Jobs, tolerance: Tolerance) -> List<Advice> {
  claim if succeeds { result.size == show.modules.size }
  claim rehearsal.rehearse.calls.size <= 2

  // No module is counted as passing with a trim that it hasn't passed with.
  claim if succeeds {
    every module, one in result {
      if one.outcome.counts_as_passed() { has_passed(show, broadcast, module, one.trim, tolerance) }
    }
  }

  // No module is given another's fault.
  claim if succeeds {
    every module, one in result {
      if one.outcome is :unchecked(some(fault)) { has_had(module, fault) }
    }
  }

  // Only a module that's trimmed has its trim changed.
  claim if succeeds {
    every module, one in result {
      one.outcome is :trimmed or one.trim == show.modules[module].hardware.trim()
    }
  }

  // Each module's advice follows README.md's rules, from what it said itself in the two runs.
  claim if succeeds {
    any rehearsal.rehearse(as_given, _, _, none_left_out) returned first {
      any rehearsal.rehearse(retrimmed, _, _, left_out) returned second {
        as_given == show.modules and none_left_out.is_empty() and every module, one in result {
          old_trim = show.modules[module].hardware.trim()
          finding = judge.judge(show, first, tolerance)[module]
          trial = judge.judge(show, second, tolerance)[module]
          tried = retrimmed[module].hardware.trim()
          if left_out.has(module) {
            follows(one, show, old_trim, finding, :settled(one.outcome), trial, tolerance)
          } else {
            follows(one, show, old_trim, finding, :trial(tried), trial, tolerance)
              or (tried == 0 and follows(one, show, old_trim, finding, :removal, trial, tolerance))
          }
        }
      }
    }
  }

  findings = judge.judge(show, rehearsal.rehearse(show.modules, broadcast, jobs), tolerance)
  proposals = List.filled_by(findings.size, module => {
    propose(show, findings[module], show.modules[module].hardware.trim(), tolerance)
  })

  trials = run_with(show, broadcast, jobs, tolerance, proposals.map(proposal => proposal.trim()))
  prove every rehearsal.rehearse(_, _, _, _) returned answers { answers.size == show.modules.size }

  advice = List.filled_by(findings.size, module => {
    old_trim = show.modules[module].hardware.trim()
    conclude(show, old_trim, findings[module], proposals[module], trials[module])
  })

  // The last claim is about these two dry runs, and each module's own proposal.
  prove every n, one in advice {
    old_trim = show.modules[n].hardware.trim()
    follows(one, show, old_trim, findings[n], proposals[n], trials[n], tolerance)
      and (proposals[n].trim() is not none or proposals[n] == :settled(one.outcome))
  }

  prove any rehearsal.rehearse(retrimmed, _, _, left_out) returned second {
    identical(trials, judge.judge(show, second, tolerance)) and every n, one in advice {
      tried = retrimmed[n].hardware.trim()
      if left_out.has(n) {
        proposals[n] == :settled(one.outcome)
      } else {
        proposals[n] == :trial(tried) or (tried == 0 and proposals[n] is :removal)
      }
    }
  }

  advice
}
