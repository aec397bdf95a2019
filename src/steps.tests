import ./trimming { Errors, finding_with, show_of }

test "a trim goes to the nearest multiple, and a tie goes toward zero" {
  (trim, step, expected) = each(
    (11_978, 1000, 12_000),
    (25_039, 1000, 25_000),
    (17_500, 5000, 15_000),
    (17_501, 5000, 20_000),
    (2500, 5000, 0),
    (1, 2, 0),
    (1, 3, 0),
    (2, 3, 3),
    (11_978, 1, 11_978),
    (500_000, 1_000_000, 0),
    (500_001, 1_000_000, 1_000_000),
  )
  side = each(-1, 1)
  expect rounded(Millis.units(side * trim), step).units == side * expected
}

test "a multiple that's beyond 1000 ms doesn't count, even if it's the nearest" {
  side = each(-1, 1)
  expect rounded(Millis(side * 999), 7000) == Millis(side * 994)
  expect rounded(Millis(side * 1000), 600_000) == Millis(side * 600)
  expect rounded(Millis(side * 999), 5000) == Millis(side * 1000)
}

// The route of a module with these exact and old trims, for a step and a tolerance of 10 µs.
fn route_of(
  outcome: Outcome,
  retest: Finding,
  trim: Trim = 0.022,
  old_trim: Trim = 0.022,
) -> Route {
  choose_route(show_of(4), old_trim, Advice { trim, errors: none, outcome }, retest, 10, 10)
}

test "a trim that's a multiple of the step already needs no more dry runs" {
  expect route_of(each(:trimmed, :too_large), finding_with([], pulses: 0), 0.02) == :unchanged
}

test "a retest that passes is the last that a module needs" {
  (exact, outcome) = each(
    (Outcome.trimmed, Outcome.trimmed),
    (Outcome.within_tolerance, Outcome.within_tolerance),
    (Outcome.too_far_apart, Outcome.within_tolerance),
    (Outcome.too_large, Outcome.within_tolerance),
    (Outcome.still_flagged(1), Outcome.within_tolerance),
    (Outcome.unchecked(none), Outcome.unchecked(none)),
  )
  expect route_of(exact, finding_with([0])) == :keep(outcome)
}

test "errors that a rounded old trim leaves too far apart get a trial of 0, but only one" {
  (exact, route) = each(
    (Outcome.trimmed, Route.trial(0, :fails_rounded)),
    (Outcome.within_tolerance, Route.trial(0, :fails_rounded)),
    (Outcome.too_large, Route.trial(0, :too_large)),
    (Outcome.still_flagged(1), Route.trial(0, :still_flagged(1))),
    (Outcome.too_far_apart, Route.keep(:too_far_apart)),
    (Outcome.unchecked(none), Route.keep(:unchecked(none))),
  )
  expect route_of(exact, finding_with([2, -19])) == route
}

test "a new trim that fails its retest gives way to the old one, rounded" {
  (retest, outcome) = each(
    (finding_with([11]), Outcome.fails_rounded),
    (finding_with([2, -19]), Outcome.fails_rounded),
    (finding_with([none]), Outcome.unchecked(none)),
    (finding_with([0], fault: :timed_out), Outcome.unchecked(:timed_out)),
  )
  expect route_of(:trimmed, retest, old_trim: 0.048) == :go_back(0.05, outcome)
}

test "a cue that's not checked in a retest changes the result only of a module that passed" {
  expect route_of(:within_tolerance, finding_with([none])) == :keep(:unchecked(none))
  expect route_of(:too_large, finding_with([none])) == :keep(:too_large)
}

test "a module whose last trial fails keeps the trim and the errors of its retest" {
  exact = Advice { trim: 0.022, errors: none, outcome: :too_large }
  (last, outcome) = each(
    (finding_with([11]), Outcome.too_large),
    (finding_with([none]), Outcome.unchecked(none)),
    (finding_with([0], fault: :timed_out), Outcome.unchecked(:timed_out)),
  )
  expect follow_route(show_of(4), :trial(0, :too_large), exact, finding_with([2, -19]), last, 10)
    == Advice { trim: 0.02, errors: Errors { earliest: -19, latest: 2 }, outcome }
}
