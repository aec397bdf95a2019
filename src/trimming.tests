import ./answers { answers_with }
import ./show { Cue, Module }
import ./units { LocalTime }

// One module, whose cues are out of order. With pulses at 0 s and 1 s, the last is out of reach.
pub fn show_of(cues: Size) -> Show {
  times = [3_000_000, 1_000_000, 2_000_000, 5_000_000]
  Show {
    modules: [Module { name: "a" }],
    cues: List.filled_by(cues, n => Cue { name: "{n}", owner: 0, time: times[n] }),
  }
}

// Judges a module with a perfect clock that has these errors, against a tolerance of 10 µs. A none
// is a cue that it didn't fire.
pub fn finding_with(errors: [Int?], pulses: Size = 2, fault: Fault? = none) -> Finding {
  show = show_of(errors.size)
  var fired = List<(Size, LocalTime)>()
  for cue, error in errors {
    if error is some(late) { fired.push((cue, show.cues[cue].time + late)) }
  }

  heard = List.filled_by(pulses, n => LocalTime(n * 1_000_000))
  judge.judge(show, [answers_with(heard, fired, fault)], 10)[0]
}

fn proposal_for(errors: [Int?], trim: Trim = 0) -> Proposal {
  propose(show_of(4), finding_with(errors), trim, 10)
}

test "the errors are those of every cue that has a corrected time, even out of reach" {
  expect errors_of(show_of(4), finding_with([3, 40, none, -2]))
    == Errors { earliest: -2, latest: 40 }
  expect errors_of(show_of(4), each(finding_with([]), finding_with([none]), finding_with([3], 1)))
    is none
}

test "a module that passes is left alone, even if it's off centre or has no cues" {
  expect proposal_for([10, 9], 5) == :settled(:within_tolerance)
  expect proposal_for([]) == :settled(:within_tolerance)
}

test "nothing is tried on a module that can't be checked, however far apart its errors" {
  finding = each(
    finding_with([], pulses: 1),
    finding_with([14], fault: :timed_out),
    finding_with([0], fault: :timed_out),
    finding_with([14, 90, none]),
    finding_with([14, 14, 14, 0]),
  )
  expect propose(show_of(4), finding, 0, 10) == :settled(:unchecked(finding.fault))
}

test "errors may be up to twice the tolerance apart" {
  expect proposal_for([21, 1, 2]) == :trial(0.011)
  expect proposal_for([22, 1, 2]) == :settled(:too_far_apart)
  expect proposal_for([2_000_000, 3_000_000]) == :settled(:too_far_apart)
}

test "errors that are too far apart are tried without their trim, if there is one" {
  expect proposal_for([22, 1, 2], each(0.001, -0.001, 1000)) == :removal
}

test "a trial of 0 is like any other, except that a flagged cue leaves the errors too far apart" {
  first = finding_with([2, -23])
  expect conclude(show_of(4), 0.025, first, :removal, finding_with([2, 2]))
    == Advice { trim: 0, errors: Errors { earliest: 2, latest: 2 }, outcome: :trimmed }

  (trial, outcome) = each(
    (finding_with([2, 11]), Outcome.too_far_apart),
    (finding_with([11, none]), Outcome.unchecked(none)),
    (finding_with([2, 11], fault: :timed_out), Outcome.unchecked(:timed_out)),
  )
  expect conclude(show_of(4), 0.025, first, :removal, trial)
    == Advice { trim: 0.025, errors: Errors { earliest: -23, latest: 2 }, outcome }
}

test "the midpoint is rounded toward zero before it's added to the old trim" {
  expect proposal_for([14, 15], -1) == :trial(-0.986)
  expect proposal_for([-14, -15], 1) == :trial(0.986)
}

test "a new trim may be up to 1000 ms either way" {
  side = each(-1, 1)
  old_trim = Millis.units(side * 999_980)
  expect proposal_for([side * 20], old_trim) == :trial(Millis(side * 1000))
  expect proposal_for([side * 21], old_trim) == :settled(:too_large)
}

test "a module gets its new trim, and the errors measured with it, only if it passes its trial" {
  first = finding_with([14, 16])
  expect conclude(show_of(4), 2, first, :trial(2.015), finding_with([-1, 1]))
    == Advice { trim: 2.015, errors: Errors { earliest: -1, latest: 1 }, outcome: :trimmed }

  (trial, outcome) = each(
    (finding_with([0, 11, 90]), Outcome.still_flagged(1)),
    (finding_with([11, 11]), Outcome.still_flagged(0)),
    (finding_with([11, none]), Outcome.unchecked(none)),
    (finding_with([0, 0], fault: :timed_out), Outcome.unchecked(:timed_out)),
    (finding_with([0, 0], pulses: 1), Outcome.unchecked(none)),
  )
  expect conclude(show_of(4), 2, first, :trial(2.015), trial)
    == Advice { trim: 2, errors: Errors { earliest: 14, latest: 16 }, outcome }
}
