// Estimates a module's clock offset and drift, as the least-squares line through its sync pulses.
// The arithmetic is exact, since rounding would build up over a long show.
import big { Integer }
import ./units { CorrectedTime, LocalTime, PulseTime }

pub data Pulse { sent: PulseTime, heard: LocalTime }

// A sum of any size. Most additions touch only `recent`, and so don't allocate.
type Sum { carried: Integer = Integer.from_int(0), recent: i128 = 0 }

spec fn Sum.value(self) -> Int { @carried.value() + @recent }

fn Sum.total(self) -> Integer {
  claim result.value() == @value()

  @carried.add(Integer.from_i128(@recent))
}

fn Sum.add(edit self, amount: i128) {
  claim @value() == old @value() + amount

  if @recent.checked_add(amount) is some(sum) {
    @recent = sum
  } else {
    self = Sum { carried: @total(), recent: amount }
  }
}

// The pulses so far, as running sums, so a long show takes no more memory.
pub type Fit {
  pub readonly usable_pulses: Size = 0,
  pub readonly latest: Pulse? = none,
  sent: Sum = Sum {},
  heard: Sum = Sum {},
  squares: Sum = Sum {},
  products: Sum = Sum {},
  pub readonly pulses: ProofOnly<List<Pulse>> = proof_only([]),  // Those that are in the sums.
}
  claim @usable_pulses == @pulses.size and @latest == @pulses.last()

// At the show time t, the module's clock reads (start + rise * t) / run.
pub type Estimate { start: Integer, rise: Integer, run: Integer }

pub fn Fit.new() -> Fit {
  claim result.usable_pulses == 0 and result.latest is none

  Fit {}
}

// Adds the pulse if it's usable, which means later than the last usable one on both clocks. So a
// repeated pulse or a stopped clock can't pass for two pulses, and the line always slopes upward.
pub fn Fit.add(edit self, pulse: Pulse) {
  claim if old @latest is some(last) and (pulse.sent <= last.sent or pulse.heard <= last.heard) {
    @usable_pulses == old @usable_pulses and @latest == old @latest
  } else {
    @usable_pulses == old @usable_pulses + 1 and @latest == pulse
  }

  claim if @usable_pulses == old @usable_pulses {
    identical(self, old self)
  } else {
    @pulses == old @pulses + [pulse]
  }

  if @latest is some(last) and (pulse.sent <= last.sent or pulse.heard <= last.heard) { return }

  @latest = pulse
  @usable_pulses += 1
  @pulses = proof_only(@pulses + [pulse])
  @sent.add(pulse.sent)
  @heard.add(pulse.heard)
  @squares.add(i128(pulse.sent) * pulse.sent)
  @products.add(i128(pulse.sent) * pulse.heard)
}

pub fn Fit.estimate(self) -> Estimate? {
  claim (result is none) == (@usable_pulses < 2)

  if @usable_pulses < 2 { return none }
  (sent, heard) = (@sent.total(), @heard.total())
  (squares, products) = (@squares.total(), @products.total())
  Estimate {
    start: heard.mul(squares).sub(sent.mul(products)),
    rise: products.mul_int(@usable_pulses).sub(sent.mul(heard)),
    run: squares.mul_int(@usable_pulses).sub(sent.mul(sent)),
  }
}

fn Estimate.over_run(self, amount: Integer) -> F64 {
  amount.divide_to_float(@run) else panic("no two usable pulses were sent at the same time")
}

// What the module's clock reads when the show begins.
pub fn Estimate.offset_ms(self) -> F64 { @over_run(@start) / 1000.0 }

pub fn Estimate.drift_ppm(self) -> F64 { @over_run(@rise.sub(@run).mul_int(1_000_000)) }

// Returns the show time at which the module's clock reads `local`, to the nearest microsecond. It's
// none if that's over 100,000 years away, as it may be for a clock that has all but stopped.
pub fn Estimate.correct(self, local: LocalTime) -> CorrectedTime? {
  time = @run.mul_int(local).sub(@start).div_rounded(@rise, :half_even)
    else panic("the line slopes upward")
  CorrectedTime.of(try time.to_int())
}
