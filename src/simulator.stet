// A simulated firing module. It times each of its cues on its own clock, counting from the last
// sync pulse that it heard. Show time moves on with each pulse that's sent, so nothing waits.
import random
import ./drift { Pulse }
import ./protocol { Message, Reply }
import ./show { Hardware, max_trim_micros }
import ./units { LocalTime, PulseTime, max_micros }

pub table Refusal | message: Str {
  not_armed       | "a message came while the module wasn't armed"
  already_armed   | "the module was armed twice"
}

// The show time at which a cue is aimed. A trim may put it outside the show.
type Aim = Int where -max_trim_micros <= it <= max_micros + max_trim_micros

type Phase = unarmed | armed(module: Size) | disarmed

pub type Simulator {
  hardware: Hardware,
  phase: Phase = :unarmed,
  rng: random.Rng = random.new(0),
  waiting: Heap<(Aim, Size)> = Heap(),  // Its cues that haven't fired, earliest first.
  pub readonly last_heard: Pulse? = none,
}

pub fn Simulator.new(hardware: Hardware) -> Simulator {
  claim result.last_heard is none

  Simulator { hardware }
}

pub fn Simulator.is_disarmed(self) -> Bool { @phase is :disarmed }

// Returns what the module's clock reads as it hears the pulse, or none if it misses it.
fn Simulator.hear(edit self, sent: PulseTime) -> LocalTime? {
  if @hardware.deaf_from_s is some(deaf_from) and sent >= deaf_from.units { return none }
  if @rng.below(100) < @hardware.loss_percent { return none }

  gained = sent.mul_div(@hardware.drift_ppm.units, 1_000_000_000, :half_even)
    else panic("a clock gains no more than the time that has passed")
  jitter = @rng.between(-@hardware.jitter_ms.units, @hardware.jitter_ms.units)
  @hardware.offset_ms.units + sent + gained + jitter
}

// Fires the cues that are aimed before `end`, counting from the last pulse that it heard. Any
// that are aimed before that pulse are overdue, and fire at once.
fn Simulator.fire_before(edit self, end: Int) -> List<Reply> {
  pulse = @last_heard else return []  // It doesn't know that the show has begun.
  var replies = List<Reply>()
  while @waiting.peek() is some((aim, cue)) and aim < end {
    replies.push(:fire(cue, pulse.heard + max(aim - pulse.sent, 0) + @hardware.delay_ms.units))
    _ = @waiting.pop((a, b) => a < b)
  }

  replies
}

// If it hears the pulse, fires the cues that its count has already reached, and counts afresh.
fn Simulator.advance(edit self, sent: PulseTime) -> List<Reply> {
  heard = @hear(sent) else return []
  var replies = List<Reply>()
  if @last_heard is some(last) { replies = @fire_before(last.sent + (heard - last.heard)) }
  @last_heard = Pulse { sent, heard }
  replies.push(:sync(sent, heard))
  replies.append(@fire_before(sent + 1))
  replies
}

// Whether each firing comes after a pulse was heard, both in the replies and on the module's clock.
// `earlier` is a pulse from before these replies.
spec fn fires_after_pulse(replies: [Reply], earlier: Pulse?) -> Bool {
  every n, reply in replies {
    if reply is :fire(_, time) {
      (earlier is some(pulse) and pulse.heard <= time)
        or any at in 0..n { replies[at] is :sync(_, heard) and heard <= time }
    }
  }
}

// Acts on a message, and returns the module's replies.
pub fn Simulator.receive(edit self, message: Message) -> List<Reply> {
  // It fires no cue before it has heard a pulse, and counts only from one that it has answered.
  claim if succeeds { fires_after_pulse(result, old @last_heard) }
  claim @last_heard == old @last_heard
    or (succeeds and @last_heard is some(pulse) and result.has(:sync(pulse.sent, pulse.heard)))

  match (@phase, message) {
    (:unarmed, :arm(module)) => {
      @phase = :armed(module)
      @rng = random.new(module)  // Modules differ, but a dry run can be repeated.
    }
    (_, :arm(_)) => fail Refusal.already_armed
    (:unarmed | :disarmed, _) => fail Refusal.not_armed
    (:armed(module), :cue(cue, owner, time)) => {
      if owner == module {
        @waiting.push((time - @hardware.trim().units, cue), (a, b) => a < b)
      }
    }
    (:armed(_), :sync(sent)) => return @advance(sent)
    (:armed(_), :disarm) => {
      @phase = :disarmed
      return @fire_before(Int.max_value())  // No more pulses can change when these would fire.
    }
  }

  []
}
