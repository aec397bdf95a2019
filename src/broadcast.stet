// What each module is sent: its arming message, the whole script, the sync pulses, and a disarm.
import ./protocol { Message }
import ./show { Cue }
import ./units { PulseTime, ShowTime, max_micros }

// Microseconds between pulses.
pub type Interval = Int where 1 <= it <= max_micros

// Messages are made as they're needed, since a long show has many pulses.
pub type Broadcast { pub readonly cues: [Cue], pub readonly interval: Interval, last_cue: ShowTime }
  claim every cue in @cues { cue.time <= @last_cue }
  claim @last_cue == 0 or any cue in @cues { cue.time == @last_cue }

pub fn Broadcast.new(cues: [Cue], interval: Interval) -> Broadcast {
  claim result.cues == cues and result.interval == interval

  Broadcast { cues, interval, last_cue: cues.map(cue => cue.time).max() else 0 }
}

// Pulses start at 0 and end with the first one after the last cue, so there are at least two.
pub fn Broadcast.pulses(self) -> Size {
  claim result >= 2
  claim every cue in @cues { cue.time < (result - 1) * @interval }
  claim result == 2 or any cue in @cues { cue.time >= (result - 2) * @interval }

  @last_cue / @interval + 2
}

// Whether one of the module's messages is a pulse with this time.
pub spec fn Broadcast.sends_pulse(self, module: Size, sent: PulseTime) -> Bool {
  any position in 0..@size() { @message(module, position) == :sync(sent) }
}

pub fn Broadcast.has_pulse(self, sent: PulseTime) -> Bool {
  claim every module: Size { result == @sends_pulse(module, sent) }

  // That's the position at which it would be sent.
  spec position = 1 + @cues.size + sent / @interval
  prove every module: Size {
    if sent % @interval == 0 and position < @size() - 1 {
      @message(module, position) == :sync(sent)
    }
  }

  sent % @interval == 0 and sent / @interval < @pulses()
}

// The number of messages for each module.
pub fn Broadcast.size(self) -> Size { 1 + @cues.size + @pulses() + 1 }

pub fn Broadcast.message(self, module: Size, position: Size) -> Message {
  require position < @size()
  claim match result {
    :arm(armed) => position == 0 and armed == module
    :cue(index, owner, time) => position == 1 + index
      and @cues.get(index) is some(cue)
      and owner == cue.owner
      and time == cue.time
    :sync(sent) =>
      @cues.size < position < @size() - 1 and sent == (position - 1 - @cues.size) * @interval
    :disarm => position == @size() - 1
  }

  if position == 0 { return :arm(module) }
  index = position - 1
  if @cues.get(index) is some(cue) { return :cue(index, cue.owner, cue.time) }
  pulse = index - @cues.size
  if pulse < @pulses() { :sync(pulse * @interval) } else { :disarm }
}
