import ./answers { answers_with }
import ./drift { Pulse }
import ./show { Cue, Module }

// Module 0 has a cue at 2 s and one at 1 s, module 1 has one at 1 s, and module 2 has none.
fn small_show() -> Show {
  Show {
    modules: [Module { name: "a" }, Module { name: "b" }, Module { name: "c" }],
    cues: [
      Cue { name: "1", owner: 0, time: 2_000_000 },
      Cue { name: "1", owner: 1, time: 1_000_000 },
      Cue { name: "2", owner: 0, time: 1_000_000 },
    ],
  }
}

// The answers of a module whose clock is 5 s ahead and runs at double speed. It fires each cue at
// the show time that's given.
fn at_double_speed(pulses: Size, fired: [(Size, ShowTime)]) -> Answers {
  answers_with(
    List.filled_by(pulses, n => LocalTime(5_000_000 + n * 2_000_000)),
    fired.map(((cue, time)) => (cue, LocalTime(5_000_000 + 2 * time))),
  )
}

fn on_time() -> List<Answers> {
  [
    at_double_speed(2, [(0, 2_000_000), (2, 1_000_000)]),
    at_double_speed(2, [(1, 1_000_000)]),
    at_double_speed(2, []),
  ]
}

// Judges the show, in which all is well unless these answers of one module's are at fault.
fn judge_with(module: Size, said: Answers, tolerance: Tolerance = 10) -> List<Finding> {
  var answers = on_time()
  answers[module] = said
  judge(small_show(), answers, tolerance)
}

test "each cue is judged for its own module" {
  findings = judge(small_show(), on_time(), 0)
  expect findings.map(finding => finding.judgments.map(one => one.cue)) == [[0, 2], [1], []]
  expect passes(findings)
}

test "a cue exactly at the tolerance passes, and one a microsecond further is flagged" {
  tolerance = each(0, 10_000)
  side = each(-1, 1)
  edge = 1_000_000 + side * tolerance
  expect passes(judge_with(1, at_double_speed(2, [(1, edge)]), tolerance))

  findings = judge_with(1, at_double_speed(2, [(1, edge + side)]), tolerance)
  expect findings[1].judgments == [Judgment { cue: 1, verdict: :flagged(edge + side) }]
  expect not passes(findings)
}

type Jitter = Int where -200 <= it <= 200

// The clock is perfect, so the cue really is 13 ms off, and only the jitter could hide that.
test "0.2 ms of jitter never passes a cue that's 3 ms outside the tolerance, however far on it is" (
  jitters: List<Jitter>,
  first_second: u8,
  is_late: Bool,
) {
  var fit = drift.Fit()
  for n, jitter in jitters {
    sent = (first_second + n) * 1_000_000
    fit.add(Pulse { sent, heard: sent + jitter })
  }

  for n in 0..200 {
    time = (first_second + n * n) * 1_000_000
    show = Show { modules: [Module { name: "a" }], cues: [Cue { name: "1", owner: 0, time }] }
    var said = Answers { fit }
    said.add_fire_time(0, time + if is_late { 13_000 } else { -13_000 })
    expect not passes(judge(show, [said], 10_000))
  }
}

test "a module with fewer than two pulses is unestimated, even if it would fire on time" {
  findings = judge_with(1, at_double_speed(each(0, 1), [(1, 1_000_000)]))
  expect findings[1].estimate is none
  expect findings[1].judgments == [Judgment { cue: 1, verdict: :unestimated }]
  expect not passes(findings)
}

test "an unestimated module fails the show even if it has no cues" {
  expect not passes(judge_with(2, at_double_speed(1, [])))
}

test "a module with no cues passes if it's estimated, however odd its clock" {
  expect passes(judge_with(2, answers_with([0, each(1, 1_000_000_000_000)], [])))
}

test "a cue that's fired other than once has no fire time" {
  findings = judge_with(1, at_double_speed(2, List.filled(each(0, 2, 3), (1, 1_000_000))))
  expect findings[1].judgments == [Judgment { cue: 1, verdict: :no_fire_time }]
  expect not passes(findings)
}

test "a module with a fault fails the show, though its cues are still judged" {
  findings = judge_with(1, Answers { ..on_time()[1], fault: :exited(1) })
  expect findings[1].judgments == [Judgment { cue: 1, verdict: :within(1_000_000) }]
  expect not passes(findings)
}
