fn fit_of(pulses: [(PulseTime, LocalTime)]) -> Fit {
  var fit = Fit()
  for (sent, heard) in pulses { fit.add(Pulse { sent, heard }) }
  fit
}

fn estimate_of(pulses: [(PulseTime, LocalTime)]) -> Estimate {
  fit_of(pulses).estimate() else panic("the test has two usable pulses")
}

test "two pulses give the offset and the drift" {
  estimate = estimate_of([(1_000_000, 1_250_040), (3_000_000, 3_250_120)])
  expect estimate.offset_ms().to_fixed(3) == "250.000"
  expect estimate.drift_ppm().to_fixed(3) == "40.000"
  expect estimate.correct(100_254_000) == 100_000_000
  expect estimate.correct(0) == -249_990
}

test "fewer than two usable pulses give no estimate" {
  expect fit_of([]).estimate() is none

  // The second pulse is a repeat, a second timing or out of order.
  second = each((10, 10), (10, 11), (5, 20))
  expect fit_of([(10, 10), second]).estimate() is none
}

test "a clock that stands still or goes back gives no estimate" {
  expect fit_of([(10, 10), each((20, 10), (20, 9))]).estimate() is none
  expect fit_of([(10, 10), (20, 50), each((30, 10), (30, 9))]).estimate() is none
}

test "a pulse that isn't usable doesn't change the estimate" {
  expect estimate_of([(0, 0), (10, 10), (10, 500), (5, 3), (30, 30)]).correct(1000) == 1000
}

test "a day of pulses on a clock that's 31 years out is corrected to the microsecond" {
  offset = 1_000_000_000_000_000
  estimate = estimate_of(List.filled_by(86_400, n => (n * 1_000_000, offset + n * 999_975)))
  seconds = each(0, 43_200, 86_400)
  expect estimate.correct(offset + seconds * 999_975) == seconds * 1_000_000
}

test "a million pulses are corrected to the microsecond" {
  var fit = Fit()
  for n in 0..=1_000_000 {
    fit.add(Pulse { sent: n * 1_000_000_000, heard: n * 1_000_033_333 })
  }

  estimate = fit.estimate() else panic("the test has two usable pulses")
  expect estimate.correct(0) == 0
  expect estimate.correct(1_000_033_333_000_000) == 1_000_000_000_000_000
}

type Gaps = Int where 1 <= it <= 5000
type Step = Int where 1 <= it <= 400_000_000_000  // So the last pulse may be the latest allowed.
type Offset = Int where -4_000_000_000_000_000 <= it <= 4_000_000_000_000_000

// Between pulses, `interval` passes in the show and `tick` on the module's clock.
test "a steady clock is corrected exactly, whatever its rate and however long the show" (
  offset: Offset,
  interval: Step,
  tick: Step,
  gaps: Gaps,
) {
  estimate = estimate_of(List.filled_by(gaps + 1, n => (n * interval, offset + n * tick)))
  for n in [0, gaps / 3, gaps] { expect estimate.correct(offset + n * tick) == n * interval }
}

// Each pulse is timed early or late by its jitter. A rule that favors either side would skew the
// estimate the same way in both runs. The last pulse is far enough off for the clock to advance.
test "turning the jitter around turns the estimate's error around" (jitters: List<i8>, gap: u8) {
  var pulses = List<(PulseTime, Int)>()
  for n, jitter in jitters { pulses.push((n * (Int(gap) + 1), jitter)) }
  pulses.extend([(1_000_000, 0), (2_000_000, 0)])

  late = estimate_of(pulses.map(((sent, jitter)) => (sent, sent + jitter)))
  early = estimate_of(pulses.map(((sent, jitter)) => (sent, sent - jitter)))
  expect late.offset_ms() == -early.offset_ms() and late.drift_ppm() == -early.drift_ppm()
}

test "a sum carries on past what an i128 holds" (amounts: List<i128>) {
  var sum = Sum {}, expected = Integer.from_int(0)
  for amount in [i128.max_value(), i128.max_value()] + amounts {
    sum.add(amount)
    expected = expected.add(Integer.from_i128(amount))
  }

  expect sum.total() == expected
}

test "a time too far away to hold isn't corrected" {
  expect estimate_of([(0, 0), (1_000_000_000, 1)]).correct(1_000_000_000_000) is none
}

// The model is the textbook formula for least squares, in exact arithmetic.
test "matches an exact model" (offset: i32, gaps: [(u16, u16)], local: i32) {
  var pulses: List<(PulseTime, LocalTime)> = [(500, offset), (1500, Int(offset) + 1000)]
  for (sent_gap, heard_gap) in gaps {
    (sent, heard) = pulses[pulses.size - 1]
    pulses.push((sent + 1 + sent_gap, heard + 1 + heard_gap))
  }

  n = i128(pulses.size)
  sum_x = pulses.sum(pulse => i128(pulse.0))
  sum_y = pulses.sum(pulse => i128(pulse.1))
  run = n * pulses.sum(pulse => i128(pulse.0) * pulse.0) - sum_x * sum_x
  rise = n * pulses.sum(pulse => i128(pulse.0) * pulse.1) - sum_x * sum_y

  // The exact answer is numerator / denominator.
  numerator = sum_x * rise + (n * local - sum_y) * run
  denominator = n * rise
  corrected = estimate_of(pulses).correct(local) else panic("that's within range")
  expect (denominator * corrected - numerator).abs() * 2 <= denominator
}
