// Estimates a module's clock offset and drift, as the least-squares line through its sync pulses.
// The arithmetic is exact, since rounding would build up over a long show.
import big { Integer }
import ./units { CorrectedTime, LocalTime, PulseTime, ShowTime }

pub data Pulse { sent: PulseTime, heard: LocalTime }

// A sum of any size. Most additions touch only `recent`, and so don't allocate.
type Sum { carried: Integer = Integer.from_int(0), recent: i128 = 0 }

spec fn Sum.value(self) -> Int { @carried.value() + @recent }

fn Sum.total(self) -> Integer {
  claim result.value() == @value()

  @carried.add(Integer.from_i128(@recent))
}

fn Sum.add(edit self, amount: i128) {
  claim @value() == old @value() + amount

  if @recent.checked_add(amount) is some(sum) {
    @recent = sum
  } else {
    self = Sum { carried: @total(), recent: amount }
  }
}

// The pulses so far, as running sums, so a long show takes no more memory.
pub type Fit {
  pub readonly usable_pulses: Size = 0,
  earliest: Pulse? = none,
  pub readonly latest: Pulse? = none,
  sent: Sum = Sum {},
  heard: Sum = Sum {},
  squares: Sum = Sum {},
  products: Sum = Sum {},
  pub readonly pulses: ProofOnly<List<Pulse>> = proof_only([]),  // Those that are in the sums.
}
  claim @usable_pulses == @pulses.size
  claim @earliest == @pulses.first() and @latest == @pulses.last()
  claim @sent.value() == sum_sent(@pulses) and @heard.value() == sum_heard(@pulses)
  claim @squares.value() == sum_squares(@pulses) and @products.value() == sum_products(@pulses)

spec fn sum_sent(pulses: [Pulse]) -> Int { pulses.sum(pulse => pulse.sent) }
spec fn sum_heard(pulses: [Pulse]) -> Int { pulses.sum(pulse => pulse.heard) }
spec fn sum_squares(pulses: [Pulse]) -> Int { pulses.sum(pulse => pulse.sent * pulse.sent) }
spec fn sum_products(pulses: [Pulse]) -> Int { pulses.sum(pulse => pulse.sent * pulse.heard) }

// Whether there are two usable pulses, and on the whole the clock reads more at the later ones.
pub spec fn Fit.can_estimate(self) -> Bool {
  @usable_pulses >= 2
    and @usable_pulses * sum_products(@pulses) > sum_sent(@pulses) * sum_heard(@pulses)
}

// At the show time t, the module's clock reads (start + rise * t) / run.
pub type Estimate { start: Integer, rise: Integer, run: Integer }
  claim @rise.value() > 0

// The least-squares line is the one whose errors add up to 0, both as they are and when each is
// weighted by the time at which its pulse was sent.
spec fn Estimate.fits(self, pulses: [Pulse]) -> Bool {
  (start, rise, run) = (@start.value(), @rise.value(), @run.value())
  start * pulses.size + rise * sum_sent(pulses) == run * sum_heard(pulses)
    and start * sum_sent(pulses) + rise * sum_squares(pulses) == run * sum_products(pulses)
}

// Whether the clock reads `local` within half a microsecond of this show time.
spec fn Estimate.reads(self, local: Int, time: Int) -> Bool {
  2 * (@start.value() + @rise.value() * time - @run.value() * local).abs() <= @rise.value()
}

pub fn Fit.new() -> Fit {
  claim result.usable_pulses == 0 and result.latest is none

  Fit {}
}

// Adds the pulse if it's usable, which means sent later than the last usable one, so a repeat can't
// pass for two pulses. When it was heard doesn't count, since choosing by that would skew the line.
pub fn Fit.add(edit self, pulse: Pulse) {
  claim if old @latest is some(last) and pulse.sent <= last.sent {
    @usable_pulses == old @usable_pulses and @latest == old @latest
  } else {
    @usable_pulses == old @usable_pulses + 1 and @latest == pulse
  }

  claim if @usable_pulses == old @usable_pulses {
    identical(self, old self)
  } else {
    @pulses == old @pulses + [pulse]
  }

  if @latest is some(last) and pulse.sent <= last.sent { return }

  if @earliest is none { @earliest = pulse }
  @latest = pulse
  @usable_pulses += 1
  @pulses = proof_only(@pulses + [pulse])
  @sent.add(pulse.sent)
  @heard.add(pulse.heard)
  @squares.add(i128(pulse.sent) * pulse.sent)
  @products.add(i128(pulse.sent) * pulse.heard)
}

// How far past its last pulse an estimate is trusted. A span is from the first pulse to the last.
const spans_in_reach = 3

// Whether the pulses can vouch for a cue at this time. Further on, jitter could hide its error.
pub fn Fit.reaches(self, time: ShowTime) -> Bool {
  (some(first), some(last)) = (@earliest, @latest) else return false
  time <= last.sent + spans_in_reach * (last.sent - first.sent)
}

// Returns none if there are too few pulses, or the clock didn't advance.
pub fn Fit.estimate(self) -> Estimate? {
  claim (result is not none) == @can_estimate()
  claim if result is some(line) { line.fits(@pulses) }

  if @usable_pulses < 2 { return none }
  (sent, heard) = (@sent.total(), @heard.total())
  (squares, products) = (@squares.total(), @products.total())
  rise = products.mul_int(@usable_pulses).sub(sent.mul(heard))
  if rise.sign() <= 0 { return none }

  Estimate {
    start: heard.mul(squares).sub(sent.mul(products)),
    rise,
    run: squares.mul_int(@usable_pulses).sub(sent.mul(sent)),
  }
}

fn Estimate.over_run(self, amount: Integer) -> F64 {
  amount.divide_to_float(@run) else panic("no two usable pulses were sent at the same time")
}

// What the module's clock reads when the show begins.
pub fn Estimate.offset_ms(self) -> F64 { @over_run(@start) / 1000.0 }

pub fn Estimate.drift_ppm(self) -> F64 { @over_run(@rise.sub(@run).mul_int(1_000_000)) }

// Returns the show time at which the module's clock reads `local`, to the nearest microsecond. It's
// none if that's over 100,000 years away, as it may be for a clock that has all but stopped.
pub fn Estimate.correct(self, local: LocalTime) -> CorrectedTime? {
  claim if result is some(time) { @reads(local, time) }

  time = @run.mul_int(local).sub(@start).div_rounded(@rise, :half_even)
    else panic("the line slopes upward")
  CorrectedTime.of(try time.to_int())
}
