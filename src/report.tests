import ./answers { Answers, answers_with }
import ./show { Cue, Module }
import ./units { ShowTime }

// Makes a show whose cues are all at one time and have these owners, and reports on it.
fn report_on(names: [Text], owners: [Size], answers: [Answers], time: ShowTime = 500_000) -> Text {
  show = Show {
    modules: names.map(name => Module { name }),
    cues: List.filled_by(owners.size, n => Cue { name: "q{n}", owner: owners[n], time }),
  }

  Report(show, answers, 2, 2500).text()
}

test "a show that passes lists no cues" {
  expect report_on(["a"], [0], [answers_with([0, 1_000_000], [(0, 500_000)])]) == """
    MODULE  PULSES  OFFSET (ms)  DRIFT (ppm)  CUES  RESULT
    a          2/2        0.000          0.0     1  within tolerance

    PASS: 1 cue within 2.5 ms, 0 flagged, 0 not checked. 1 of 1 module passed.

    """
}

test "cues that are flagged or weren't checked are listed by module" {
  answers = [
    answers_with([-1000, 999_000], [(1, 496_000), (3, 499_000)]),
    answers_with([0, 1_000_100], [(0, 510_051)], :timed_out),
    answers_with([0], [(4, 500_000)]),
  ]

  expect report_on(["a", "b", "c"], [1, 0, 1, 0, 2], answers) == """
    MODULE  PULSES  OFFSET (ms)  DRIFT (ppm)  CUES  RESULT
    a          2/2       -1.000          0.0     2  1 flagged
    b          2/2        0.000       +100.0     2  1 flagged, 1 not checked, timed out
    c          1/2            -            -     1  unestimated

    Flagged:
    MODULE  CUE  SCRIPTED (s)  CORRECTED (s)  ERROR (ms)
    a       q1       0.500000       0.497000      -3.000
    b       q0       0.500000       0.510000     +10.000

    Not checked:
    MODULE  CUE  SCRIPTED (s)  REASON
    b       q2       0.500000  no usable fire time
    c       q4       0.500000  module unestimated

    FAIL: 1 cue within 2.5 ms, 2 flagged, 2 not checked. 0 of 3 modules passed.

    """
}

test "a cue that's out of reach gets that reason only if nothing else is wrong with it" {
  answers = [
    answers_with([0, 1_000_000], [(0, 5_002_500), (1, 5_002_501)]),
    answers_with([0], [(3, 5_000_000)]),
  ]

  expect report_on(["a", "b"], [0, 0, 0, 1], answers, time: 5_000_000) == """
    MODULE  PULSES  OFFSET (ms)  DRIFT (ppm)  CUES  RESULT
    a          2/2        0.000          0.0     3  1 flagged, 2 not checked
    b          1/2            -            -     1  unestimated

    Flagged:
    MODULE  CUE  SCRIPTED (s)  CORRECTED (s)  ERROR (ms)
    a       q1       5.000000       5.002501      +2.501

    Not checked:
    MODULE  CUE  SCRIPTED (s)  REASON
    a       q0       5.000000  too long after its last pulse
    a       q2       5.000000  no usable fire time
    b       q3       5.000000  module unestimated

    FAIL: 0 cues within 2.5 ms, 1 flagged, 3 not checked. 0 of 2 modules passed.

    """
}

test "a name can't add a line to the report" {
  expect report_on(["a\nPASS"], [0], [Answers {}]).lines().all(line => not line.starts_with("PASS"))
}
