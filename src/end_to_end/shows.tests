// Helpers that make up shows, and write them as files.
import random
import ../units { Millis, Seconds }

type Jitter = Int where 0 <= it <= 2_000_000  // Enough to put pulses out of order.
type TrimMicros = Int where -1_000_000 <= it <= 1_000_000
type Loss = Int where 0 <= it <= 100
type Second = Int where 0 <= it <= 11
pub type Micros = Int where 0 <= it <= 999_999
pub type Owner = Int where 0 <= it <= 2  // The modules are m0, m1 and m2.

// Its time is drawn in two parts, so that it often falls on a pulse.
pub type DrawnCue = (Owner, Second, Micros)

// Returns each cue's owner, and its time in microseconds.
pub fn timed(cues: [DrawnCue]) -> List<(Owner, Int)> {
  cues.map(((owner, second, micros)) => (owner, second * 1_000_000 + micros))
}

// A module's hardware. Its times are in microseconds, except `deaf_from_s`.
pub data Model {
  offset: i32,
  drift_ppm: i16,
  jitter: Jitter?,
  delay: u16,
  loss_percent: Loss,
  deaf_from_s: Second?,
  trim: TrimMicros?,
}

pub const columns = [
  "offset_ms", "drift_ppm", "jitter_ms", "delay_ms", "loss_percent", "deaf_from_s", "trim_ms",
]

pub fn Model.cells(self) -> List<Text> {
  [
    Millis.units(@offset).text(),
    "{@drift_ppm}",
    Millis.units(@jitter else 0).text(),
    Millis.units(@delay).text(),
    "{@loss_percent}",
    @deaf_from_s.map(second => "{second}") else "",
    @trim.map(micros => Millis.units(micros).text()) else "",
  ]
}

pub fn field_with(modules: [Model]) -> Text {
  var field = "module,{columns.join(",")}\n"
  for n, model in modules { field += "m{n},{model.cells().join(",")}\n" }
  field
}

pub fn field_with_trims(modules: [Model], trims: [Int]) -> Text {
  field_with(List.filled_by(modules.size, n => Model { ..modules[n], trim: trims[n] }))
}

pub fn script_with(cues: [(Owner, Int)]) -> Text {
  var script = "cue,module,time_s\n"
  for cue, (owner, time) in cues { script += "q{cue},m{owner},{Seconds.units(time)}\n" }
  script
}

// Generated hardware is often too good or too bad to trim, so these are nearer to real modules.
pub fn realistic_show(edit rng: random.Rng) -> (List<Model>, List<(Owner, Int)>) {
  modules = List.filled_by(3, _ => Model {
    offset: i32(rng.between(-100_000, 100_000)),
    drift_ppm: i16(rng.between(-9000, 9000)),
    jitter: rng.below(500),
    delay: u16(rng.below(40_000)),
    loss_percent: rng.below(30),
    deaf_from_s: if rng.below(4) == 0 { rng.between(2, 5) } else { none },
    trim: rng.between(-20_000, 20_000),
  })

  cues = List.filled_by(7, _ => (Owner(rng.below(3)), rng.below(24) * 500_000))
  (modules, cues)
}
