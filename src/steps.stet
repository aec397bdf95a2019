// What `--step` does: rounds each trim to one that a module can be set to, and tries it again.
import ./broadcast { Broadcast }
import ./judge { Finding, Tolerance }
import ./rehearsal { Jobs }
import ./show { Show, Trim, max_trim_micros }
import ./trials { has_had, has_passed, is_measured, run_with }
import ./trimming {
  Advice, Outcome, advice_from, advise, are_errors_of, is_proposed, outcome_of_trial, propose,
}
import ./units { Millis }

// A module's trim is set in multiples of this many microseconds.
pub type Step = Int where 1 <= it <= 1_000_000

// Returns the nearest multiple of the step that's a valid trim. A tie goes toward zero.
pub fn rounded(trim: Trim, step: Step) -> Trim {
  claim result.units % step == 0
  claim every other: Trim {
    (distance, other_distance) =
      ((result.units - trim.units).abs(), (other.units - trim.units).abs())
    if other.units % step == 0 and other != result {
      distance < other_distance
        or (distance == other_distance and result.units.abs() < other.units.abs())
    }
  }

  nearest = (trim.units.abs() + (step - 1) / 2) / step
  most = max_trim_micros / step
  size = min(nearest, most) * step
  Millis.units(if trim < 0 { -size } else { size })
}

// The rounded trim, unless it's the one that has been measured already.
fn trim_to_retest(advice: Advice, step: Step) -> Trim? {
  trim = rounded(advice.trim, step)
  if trim == advice.trim { none } else { trim }
}

// What becomes of a module after its retest, which is the dry run with its trim rounded.
type Route =
  | unchanged      // Its trim is a multiple of the step already, so it had no retest.
  | keep(Outcome)  // It keeps the trim of its retest.
  // It's trimmed if this trim passes the last dry run. Otherwise it keeps the trim of its retest.
  | trial(trim: Trim, if_flagged: Outcome)
  // It goes back to its old trim, rounded, which the last dry run measures.
  | go_back(trim: Trim, if_failing: Outcome)

// The trim that the module has in the last dry run, if it needs one.
fn Route.last_trim(self) -> Trim? {
  match self {
    :unchanged | :keep(_) => none
    :trial(trim, _) | :go_back(trim, _) => trim
  }
}

// This is the table under "Rounding the trims" in README.md. `exact` is the advice without a step.
fn choose_route(
  show: Show,
  old_trim: Trim,
  exact: Advice,
  retest: Finding,
  tolerance: Tolerance,
  step: Step,
) -> Route {
  trim = trim_to_retest(exact, step) else return :unchanged
  old_rounded = rounded(old_trim, step)

  // What the retest would call for, if it had been the module's first dry run.
  proposal = propose(show, retest, trim, tolerance)
  match exact.outcome {
    :trimmed => match proposal {
      :settled(:within_tolerance) => :keep(:trimmed)
      :settled(:unchecked(fault)) => :go_back(old_rounded, :unchecked(fault))

      // The retest has measured the old trim too, which leaves the last dry run free.
      :removal if trim == old_rounded => :trial(0, :fails_rounded)
      else => :go_back(old_rounded, :fails_rounded)
    }
    :within_tolerance => match proposal {
      :settled(:within_tolerance) => :keep(:within_tolerance)
      :settled(:unchecked(fault)) => :keep(:unchecked(fault))
      :settled(_) => :keep(:fails_rounded)
      :removal => :trial(0, :fails_rounded)
      :trial(new_trim) => :trial(rounded(new_trim, step), :fails_rounded)
    }
    :too_large | :still_flagged(_) if proposal is :removal => :trial(0, exact.outcome)

    // Errors that were too far apart have had their trial of 0 already.
    :too_large | :still_flagged(_) | :too_far_apart | :unchecked(_) =>
      :keep(outcome_with_old_trim(retest, exact.outcome))
    :fails_rounded => panic("the exact advice has no step to blame")
  }
}

// The result of a module that has failed, and is left with its old trim, rounded, which `finding`
// measured. If it now passes it has to be counted, since `check` would pass it.
fn outcome_with_old_trim(finding: Finding, failure: Outcome) -> Outcome {
  if failure is :unchecked(first_fault) { return :unchecked(first_fault else finding.fault) }
  if finding.fault is not none { return :unchecked(finding.fault) }
  if finding.passes() { :within_tolerance } else { failure }
}

// Returns the advice at the end of the route. `last` is from the last dry run.
fn follow_route(
  show: Show,
  route: Route,
  exact: Advice,
  retest: Finding,
  last: Finding,
  step: Step,
) -> Advice {
  retested = rounded(exact.trim, step)
  match route {
    :unchanged => exact
    :keep(outcome) => advice_from(show, retested, retest, outcome)
    :trial(trim, if_flagged) => match outcome_of_trial(last) {
      :trimmed => advice_from(show, trim, last, :trimmed)
      :unchecked(fault) => advice_from(show, retested, retest, :unchecked(fault))
      else => advice_from(show, retested, retest, if_flagged)
    }
    :go_back(trim, if_failing) =>
      advice_from(show, trim, last, outcome_with_old_trim(last, if_failing))
  }
}

// Gives the same advice with its trims rounded. A rounded trim can pass or fail where the exact one
// didn't, so each gets a dry run of its own.
pub fn advise_in_steps(
  show: Show,
  broadcast: Broadcast,
  jobs: Jobs,
  tolerance: Tolerance,
  step: Step,
) -> List<Advice> {
  claim if succeeds { result.size == show.modules.size }
  claim rehearsal.rehearse.calls.size <= 4
  claim if succeeds {
    every one in result { one.trim.units % step == 0 }
  }

  // No module is counted as passing with a trim that it hasn't passed with.
  claim if succeeds {
    every module, one in result {
      if one.outcome.counts_as_passed() { has_passed(show, broadcast, module, one.trim, tolerance) }
    }
  }

  // No module is given another's fault.
  claim if succeeds {
    every module, one in result {
      if one.outcome is :unchecked(some(fault)) { has_had(module, fault) }
    }
  }

  // A module that isn't trimmed has its old trim, rounded.
  claim if succeeds {
    every module, one in result {
      one.outcome is :trimmed or one.trim == rounded(show.modules[module].hardware.trim(), step)
    }
  }

  // The step is blamed for just those modules that it made fail, and that can be checked.
  claim if succeeds {
    any advise(_, _, _, _) returned exact {
      every module, one in result {
        (one.outcome is :fails_rounded)
          == (exact[module].outcome.counts_as_passed()
            and not one.outcome.counts_as_passed()
            and one.outcome is not :unchecked(_))
      }
    }
  }

  // Advice that needs no rounding stays as it is. Any other has its errors measured again, and
  // keeps its result unless the rounded trim had a fault, the opposite verdict, or errors so far
  // apart that 0 was tried, and passed or couldn't be checked.
  claim if succeeds {
    any advise(_, _, _, _) returned exact {
      every module, one in result {
        trim = rounded(exact[module].trim, step)
        if trim == exact[module].trim {
          one == exact[module]
        } else {
          (any finding: Finding {
            is_measured(finding, show, broadcast, module, one.trim, tolerance)
              and are_errors_of(one.errors, show, finding)
          })
            and any retest: Finding {
              is_measured(retest, show, broadcast, module, trim, tolerance)
                and (retest.fault is not none
                  or retest.passes() != exact[module].outcome.counts_as_passed()
                  or (is_proposed(:removal, show, retest, trim, tolerance)
                    and (one.outcome is :unchecked(_)
                      or (one.outcome is :trimmed and one.trim == 0)))
                  or (one.trim == trim and one.outcome == exact[module].outcome))
            }
        }
      }
    }
  }

  exact = advise(show, broadcast, jobs, tolerance)
  retests = run_with(show, broadcast, jobs, tolerance, exact.map(one => trim_to_retest(one, step)))
  routes = List.filled_by(exact.size, module => {
    old_trim = show.modules[module].hardware.trim()
    choose_route(show, old_trim, exact[module], retests[module], tolerance, step)
  })

  lasts = run_with(show, broadcast, jobs, tolerance, routes.map(route => route.last_trim()))
  List.filled_by(exact.size, module => {
    follow_route(show, routes[module], exact[module], retests[module], lasts[module], step)
  })
}
