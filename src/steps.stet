// What `--step` does: rounds each trim to one that a module can be set to, and tries it again.
import ./broadcast { Broadcast }
import ./judge { Finding, Tolerance }
import ./rehearsal { Jobs }
import ./show { Show, Trim }
import ./trials { has_had, has_passed, is_measured, run_with }
import ./trimming {
  Advice, Outcome, Proposal, advise, are_errors_of, conclude, errors_of, is_proposed,
  outcome_of_trial, propose,
}
import ./units { Millis }

// A module's trim is set in multiples of this many microseconds.
pub type Step = Int where 1 <= it <= 1_000_000

// Returns the nearest multiple of the step that's a valid trim. A tie goes toward zero.
pub fn rounded(trim: Trim, step: Step) -> Trim {
  claim result.units % step == 0
  claim every other: Trim {
    (distance, other_distance) =
      ((result.units - trim.units).abs(), (other.units - trim.units).abs())
    if other.units % step == 0 and other != result {
      distance < other_distance
        or (distance == other_distance and result.units.abs() < other.units.abs())
    }
  }

  nearest = (trim.units.abs() + (step - 1) / 2) / step
  most = 1_000_000 / step
  size = min(nearest, most) * step
  Millis.units(if trim < 0 { -size } else { size })
}

// The rounded trim, unless it's the one that has been measured already.
fn trim_to_retest(advice: Advice, step: Step) -> Trim? {
  trim = rounded(advice.trim, step)
  if trim == advice.trim { none } else { trim }
}

// What's proposed from the `retest`, if that was of the module's old trim, rounded. One that was
// within tolerance starts afresh. Any other has had its new trim, but may not have tried 0.
fn propose_again(
  show: Show,
  old_trim: Trim,
  advice: Advice,
  retest: Finding,
  tolerance: Tolerance,
  step: Step,
) -> Proposal? {
  trim = rounded(old_trim, step)
  if trim_to_retest(advice, step) != trim { return none }

  proposal = propose(show, retest, trim, tolerance)
  match advice.outcome {
    :within_tolerance => proposal.rounded(step)
    :trimmed | :too_large | :still_flagged(_) if proposal is :removal => proposal
    else => none
  }
}

// The trim that a module goes to next, if its trim was rounded for the `retest` and failed it.
fn fallback_trim(
  show: Show,
  old_trim: Trim,
  advice: Advice,
  retest: Finding,
  tolerance: Tolerance,
  step: Step,
) -> Trim? {
  if trim_to_retest(advice, step) is none or retest.passes() { return none }
  if propose_again(show, old_trim, advice, retest, tolerance, step) is some(proposal) {
    return proposal.trim()
  }

  if advice.outcome is :trimmed { rounded(old_trim, step) } else { none }
}

// A module that failed with `outcome` keeps its old trim, which was rounded for this finding. If it
// now passes it has to be counted, since `check` would pass it.
fn keep_rounded(show: Show, trim: Trim, finding: Finding, outcome: Outcome) -> Advice {
  errors = errors_of(show, finding)
  if outcome is :unchecked(_) or finding.fault is not none {
    Advice { trim, errors, outcome: :unchecked(outcome.fault() else finding.fault) }
  } else {
    Advice { trim, errors, outcome: if finding.passes() { :within_tolerance } else { outcome } }
  }
}

// Rounds the advice. `retest` and `fallback` were found with the trims of those names, if any.
fn revise(
  show: Show,
  old_trim: Trim,
  advice: Advice,
  retest: Finding,
  fallback: Finding,
  tolerance: Tolerance,
  step: Step,
) -> Advice {
  claim if result.outcome is :unchecked(some(fault)) {
    advice.outcome.fault() == fault or retest.fault == fault or fallback.fault == fault
  }

  trim = trim_to_retest(advice, step) else return advice
  if propose_again(show, old_trim, advice, retest, tolerance, step) is some(proposal) {
    return conclude(show, trim, retest, proposal, fallback)
  }

  if advice.outcome is not :trimmed { return keep_rounded(show, trim, retest, advice.outcome) }
  if retest.passes() {
    return Advice { trim, errors: errors_of(show, retest), outcome: :trimmed }
  }

  keep_rounded(show, rounded(old_trim, step), fallback, outcome_of_trial(retest))
}

// If a module fails with a step, the reason is the one that it had without, or else the step
// itself.
table outcome_with_step(exact: Outcome, revised: Outcome) -> Outcome {
  _                             | :within_tolerance or :trimmed or :unchecked(_) => revised
  :within_tolerance or :trimmed | _ => :fails_rounded
  _                             | _ => exact
}

// Gives the same advice with its trims rounded. A rounded trim can pass or fail where the exact one
// didn't, so each gets a dry run of its own.
pub fn advise_in_steps(
  show: Show,
  broadcast: Broadcast,
  jobs: Jobs,
  tolerance: Tolerance,
  step: Step,
) -> List<Advice> {
  claim if succeeds { result.size == show.modules.size }
  claim rehearsal.rehearse.calls.size <= 4
  claim if succeeds {
    every one in result { one.trim.units % step == 0 }
  }

  // No module is counted as passing with a trim that it hasn't passed with.
  claim if succeeds {
    every module, one in result {
      if one.outcome is :within_tolerance | :trimmed {
        has_passed(show, broadcast, module, one.trim, tolerance)
      }
    }
  }

  // No module is given another's fault.
  claim if succeeds {
    every module, one in result {
      if one.outcome is :unchecked(some(fault)) { has_had(module, fault) }
    }
  }

  // A module that isn't trimmed has its old trim, rounded.
  claim if succeeds {
    every module, one in result {
      one.outcome is :trimmed or one.trim == rounded(show.modules[module].hardware.trim(), step)
    }
  }

  // The step is blamed for just those modules that it made fail, and that can be checked.
  claim if succeeds {
    any advise(_, _, _, _) returned exact {
      every module, one in result {
        (one.outcome is :fails_rounded)
          == (exact[module].outcome is :within_tolerance | :trimmed
            and one.outcome is not :within_tolerance | :trimmed | :unchecked(_))
      }
    }
  }

  // Advice that needs no rounding stays as it is. Any other has its errors measured again, and
  // keeps its result unless the rounded trim had a fault, the opposite verdict, or errors so far
  // apart that 0 was tried, and passed or couldn't be checked.
  claim if succeeds {
    any advise(_, _, _, _) returned exact {
      every module, one in result {
        trim = rounded(exact[module].trim, step)
        if trim == exact[module].trim {
          one == exact[module]
        } else {
          (any finding: Finding {
            is_measured(finding, show, broadcast, module, one.trim, tolerance)
              and are_errors_of(one.errors, show, finding)
          })
            and any retest: Finding {
              is_measured(retest, show, broadcast, module, trim, tolerance)
                and (retest.fault is not none
                  or retest.passes() != (exact[module].outcome is :within_tolerance | :trimmed)
                  or (is_proposed(:removal, show, retest, trim, tolerance)
                    and (one.outcome is :unchecked(_)
                      or (one.outcome is :trimmed and one.trim == 0)))
                  or (one.trim == trim and one.outcome == exact[module].outcome))
            }
        }
      }
    }
  }

  exact = advise(show, broadcast, jobs, tolerance)
  retests = run_with(show, broadcast, jobs, tolerance, exact.map(one => trim_to_retest(one, step)))
  fallback_trims = List.filled_by(exact.size, module => {
    old_trim = show.modules[module].hardware.trim()
    fallback_trim(show, old_trim, exact[module], retests[module], tolerance, step)
  })

  fallbacks = run_with(show, broadcast, jobs, tolerance, fallback_trims)
  List.filled_by(exact.size, module => {
    old_trim = show.modules[module].hardware.trim()
    one = revise(show, old_trim, exact[module], retests[module], fallbacks[module], tolerance, step)
    Advice { ..one, outcome: outcome_with_step(exact[module].outcome, one.outcome) }
  })
}
