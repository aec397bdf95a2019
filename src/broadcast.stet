// What each module is sent: its arming message, the whole script, the sync pulses, and a disarm.
import ./protocol { Message }
import ./show { Cue }
import ./units { PulseTime, ShowTime, max_micros }

// Microseconds between pulses.
pub type Interval = Int where 1 <= it <= max_micros

// Messages are made as they're needed, since a long show has many pulses.
pub type Broadcast { pub readonly cues: [Cue], interval: Interval, last_cue: ShowTime }

pub fn Broadcast.new(cues: [Cue], interval: Interval) -> Broadcast {
  Broadcast { cues, interval, last_cue: cues.map(cue => cue.time).max() else 0 }
}

// Pulses start at 0 and end with the first one after the last cue, so there are at least two.
pub fn Broadcast.pulses(self) -> Size {
  claim result >= 2

  @last_cue / @interval + 2
}

pub fn Broadcast.has_pulse(self, sent: PulseTime) -> Bool {
  sent % @interval == 0 and sent / @interval < @pulses()
}

// The number of messages for each module.
pub fn Broadcast.size(self) -> Size { 1 + @cues.size + @pulses() + 1 }

pub fn Broadcast.message(self, module: Size, position: Size) -> Message {
  require position < @size()

  if position == 0 { return :arm(module) }
  index = position - 1
  if @cues.get(index) is some(cue) { return :cue(index, cue.owner, cue.time) }
  pulse = index - @cues.size
  if pulse < @pulses() { :sync(pulse * @interval) } else { :disarm }
}
