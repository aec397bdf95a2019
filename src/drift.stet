// Estimates a module's clock offset and drift, as the least-squares line through its sync pulses.
import ./units { CorrectedTime, LocalTime, PulseTime }

pub data Pulse { sent: PulseTime, heard: LocalTime }

// The line goes through the pulses' mean. That's measured from the first pulse, so that a large
// offset costs the floats no precision.
type Line { first: Pulse, mean_sent: F64 = 0.0, mean_heard: F64 = 0.0 }

// The pulses so far, as running sums (Welford's method), so a long show takes no more memory.
pub type Fit {
  pub readonly usable_pulses: Size = 0,
  pub readonly latest: Pulse? = none,
  line: Line = Line { first: Pulse { sent: 0, heard: 0 } },
  sum_of_squares: F64 = 0.0,
  sum_of_products: F64 = 0.0,
  pub readonly pulses: ProofOnly<List<Pulse>> = proof_only([]),  // Those that are in the sums.
}
  claim @usable_pulses == @pulses.size and @latest == @pulses.last()

// `rate` is the time that passes on the module's clock in a unit of show time.
pub type Estimate { line: Line, rate: F64 }

pub fn Fit.new() -> Fit {
  claim result.usable_pulses == 0 and result.latest is none

  Fit {}
}

// Adds the pulse if it's usable, which means later than the last usable one on both clocks. So a
// repeated pulse or a stopped clock can't pass for two pulses, and the line always slopes upward.
pub fn Fit.add(edit self, pulse: Pulse) {
  claim if old @latest is some(last) and (pulse.sent <= last.sent or pulse.heard <= last.heard) {
    @usable_pulses == old @usable_pulses and @latest == old @latest
  } else {
    @usable_pulses == old @usable_pulses + 1 and @latest == pulse
  }

  claim if @usable_pulses == old @usable_pulses {
    identical(self, old self)
  } else {
    @pulses == old @pulses + [pulse]
  }

  if @latest is some(last) {
    if pulse.sent <= last.sent or pulse.heard <= last.heard { return }
  } else {
    @line.first = pulse
  }

  @latest = pulse
  @usable_pulses += 1
  @pulses = proof_only(@pulses + [pulse])

  sent = F64(pulse.sent - @line.first.sent)
  heard = F64(pulse.heard - @line.first.heard)
  step = sent - @line.mean_sent
  @line.mean_sent += step / F64(@usable_pulses)
  @line.mean_heard += (heard - @line.mean_heard) / F64(@usable_pulses)
  @sum_of_squares += step * (sent - @line.mean_sent)
  @sum_of_products += step * (heard - @line.mean_heard)
}

pub fn Fit.estimate(self) -> Estimate? {
  claim (result is none) == (@usable_pulses < 2)

  if @usable_pulses < 2 { return none }
  Estimate { line: @line, rate: @sum_of_products / @sum_of_squares }
}

// What the module's clock reads when the show begins.
pub fn Estimate.offset_ms(self) -> F64 {
  since_first = @line.mean_heard - @rate * (F64(@line.first.sent) + @line.mean_sent)
  (F64(@line.first.heard) + since_first) / 1000.0
}

pub fn Estimate.drift_ppm(self) -> F64 { (@rate - 1.0) * 1_000_000.0 }

// Returns the show time at which the module's clock reads `local`, to the nearest microsecond. It's
// none if that's over 100,000 years away, as it may be for a clock that has all but stopped.
pub fn Estimate.correct(self, local: LocalTime) -> CorrectedTime? {
  from_mean = (F64(local - @line.first.heard) - @line.mean_heard) / @rate
  since_first = try (@line.mean_sent + from_mean).round().to_int()
  CorrectedTime.of(try since_first.checked_add(@line.first.sent))
}
