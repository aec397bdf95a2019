// Finds the trim that would centre each module's errors, and keeps it only if it passes a dry run.
import ./broadcast { Broadcast }
import ./judge { Finding, Tolerance }
import ./rehearsal { Jobs }
import ./show { Show, Trim }
import ./units { Millis, max_micros }

// A cue's corrected time less its scripted time, in microseconds.
type Error = Int where -4001 * max_micros <= it <= 4000 * max_micros

// The least and greatest errors among a module's cues that have a corrected time.
pub data Errors { earliest: Error, latest: Error }

pub type Outcome =
  | within_tolerance
  | unchecked
  | too_far_apart
  | too_large
  | still_flagged(cue: Size)
  | trimmed

// What the crew is told about one module. `errors` were measured with `trim`.
pub data Advice { trim: Trim, errors: Errors?, outcome: Outcome }

// What the first dry run says about a module: its outcome, or a new trim for the second.
type Proposal = settled(Outcome) | trial(Trim)

fn errors_of(show: Show, finding: Finding) -> Errors? {
  var errors = List<Error>()
  for judgment in finding.judgments {
    if judgment.verdict.corrected() is some(time) {
      errors.push(time - show.cues[judgment.cue].time)
    }
  }

  Errors { earliest: try errors.min(), latest: try errors.max() }
}

fn is_checked(finding: Finding) -> Bool {
  finding.estimate is not none
    and finding.fault is none
    and finding.judgments.all(judgment => judgment.verdict is :within(_) | :flagged(_))
}

fn propose(show: Show, finding: Finding, trim: Trim, tolerance: Tolerance) -> Proposal {
  if finding.passes() { return :settled(:within_tolerance) }
  if not is_checked(finding) { return :settled(:unchecked) }

  errors = errors_of(show, finding) else panic("a flagged cue has a corrected time")
  if errors.latest - errors.earliest > 2 * i128(tolerance) { return :settled(:too_far_apart) }

  midpoint = (errors.earliest + errors.latest) / 2
  :trial(Trim.of(Millis.units(trim.units + midpoint)) else return :settled(:too_large))
}

fn outcome_of_trial(trial: Finding) -> Outcome {
  if not is_checked(trial) { return :unchecked }

  flagged = trial.judgments.first_where(judgment => judgment.verdict is :flagged(_))
  if flagged is some(judgment) { :still_flagged(judgment.cue) } else { :trimmed }
}

// `first` was found with the module's old trim, and `trial` with the one that was proposed, if any.
fn conclude(
  show: Show,
  old_trim: Trim,
  first: Finding,
  proposal: Proposal,
  trial: Finding,
) -> Advice {
  outcome = match proposal {
    :settled(settled) => settled
    :trial(_) => outcome_of_trial(trial)
  }

  if proposal is :trial(trim) and outcome is :trimmed {
    Advice { trim, errors: errors_of(show, trial), outcome }
  } else {
    Advice { trim: old_trim, errors: errors_of(show, first), outcome }
  }
}

// Runs the show, and then runs it again on the modules that have a new trim to try.
pub fn advise(show: Show, broadcast: Broadcast, jobs: Jobs, tolerance: Tolerance) -> List<Advice> {
  findings = judge.judge(show, rehearsal.rehearse(show.modules, broadcast, jobs), tolerance)
  var proposals = List<Proposal>(), retrimmed = show.modules, left_out = Set<Size>()
  for module, finding in findings {
    proposal = propose(show, finding, show.modules[module].hardware.trim(), tolerance)
    match proposal {
      :settled(_) => left_out.add(module)
      :trial(trim) => retrimmed[module].hardware.trim_ms = trim
    }

    proposals.push(proposal)
  }

  trials = judge.judge(show, rehearsal.rehearse(retrimmed, broadcast, jobs, left_out), tolerance)
  var advice = List<Advice>()
  for module, proposal in proposals {
    old_trim = show.modules[module].hardware.trim()
    advice.push(conclude(show, old_trim, findings[module], proposal, trials[module]))
  }

  advice
}
