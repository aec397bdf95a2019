// Times and rates. People write them as decimals, and the program counts whole microseconds.

pub type Seconds = Decimal(6)  // Its units are microseconds.
pub type Millis = Decimal(3)   // So are these.
pub type Ppm = Decimal(3)      // Parts per million. Its units are parts per billion.

// A billion seconds, or over 31 years. Up to here, sums of times can't overflow.
pub const max_micros = 1_000_000_000_000_000

// Microseconds since the show began, on the controller's clock.
pub type ShowTime = Int where 0 <= it <= max_micros

// The same for a sync pulse, which may come after the latest cue.
pub type PulseTime = Int where 0 <= it <= 2 * max_micros

// Microseconds on a module's own clock.
pub type LocalTime = Int where -8 * max_micros <= it <= 8 * max_micros

// A local time that has been turned into show time. It may be before the show, or long after it.
pub type CorrectedTime = Int where -4000 * max_micros <= it <= 4000 * max_micros
