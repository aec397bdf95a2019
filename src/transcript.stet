// What a module's answers have to be, given all that it was heard to do. This is only for claims.
import ./answers { Answers }
import ./broadcast { Broadcast }
import ./drift { Pulse }
import ./rehearsal { Event, Field }

// One module's events, in order.
pub spec fn events_of(calls: [CallOf<Field.next_event>], module: Int) -> [Event] {
  claim result.size <= calls.size

  last = calls.last() else return []
  earlier = events_of(calls[..calls.size - 1], module)
  if last.result is some(:event(source, event)) and source == module {
    earlier + [event]
  } else {
    earlier
  }
}

// A pulse is usable if it was broadcast, and was sent later than the last usable one.
pub spec fn usable_pulses(events: [Event], broadcast: Broadcast, module: Size) -> [Pulse] {
  // Whatever the rule, no pulse is made up, and none is counted twice.
  claim every pulse in result {
    events.has(:replied(:sync(pulse.sent, pulse.heard)))
      and broadcast.sends_pulse(module, pulse.sent)
  }

  claim every n in 1..result.size { result[n - 1].sent < result[n].sent }

  last = events.last() else return []
  earlier = usable_pulses(events[..events.size - 1], broadcast, module)
  :replied(:sync(sent, heard)) = last else return earlier
  is_stale = earlier.last() is some(latest) and sent <= latest.sent
  if broadcast.sends_pulse(module, sent) and not is_stale {
    earlier + [Pulse { sent, heard }]
  } else {
    earlier
  }
}

pub spec fn times_fired(events: [Event], cue: Int) -> Int {
  events.count(event => event is :replied(:fire(fired, _)) and fired == cue)
}

spec fn owns(broadcast: Broadcast, module: Size, cue: Size) -> Bool {
  broadcast.cues.get(cue) is some(listed) and listed.owner == module
}

spec fn is_sound(event: Event, broadcast: Broadcast, module: Size) -> Bool {
  match event {
    :replied(:sync(sent, _)) => broadcast.sends_pulse(module, sent)
    :replied(:fire(cue, _)) => owns(broadcast, module, cue)
    :garbled => false
    :ready => true
    :ended(fault) => fault is none
  }
}

// The estimate rests on the module's usable pulses, and on no others.
pub spec fn has_its_pulses(
  answers: Answers,
  events: [Event],
  broadcast: Broadcast,
  module: Size,
) -> Bool {
  answers.fit.pulses == usable_pulses(events, broadcast, module)
}

// A cue has a fire time exactly when the module owns it and fired it once, and that's the time.
pub spec fn has_its_fire_times(
  answers: Answers,
  events: [Event],
  broadcast: Broadcast,
  module: Size,
) -> Bool {
  every cue: Size {
    match answers.fire_times.get(cue) {
      none => not owns(broadcast, module, cue) or times_fired(events, cue) == 0
      some(some(time)) => owns(broadcast, module, cue)
        and times_fired(events, cue) == 1
        and events.has(:replied(:fire(cue, time)))
      some(none) => owns(broadcast, module, cue) and times_fired(events, cue) > 1
    }
  }
}

// There's no fault exactly when each event is sound and no cue was fired twice.
pub spec fn has_its_fault(
  answers: Answers,
  events: [Event],
  broadcast: Broadcast,
  module: Size,
) -> Bool {
  (answers.fault is none)
    == ((every event in events { is_sound(event, broadcast, module) })
      and every cue: Size { times_fired(events, cue) <= 1 })
}

pub spec fn is_faithful(
  answers: Answers,
  events: [Event],
  broadcast: Broadcast,
  module: Size,
) -> Bool {
  opaque
  has_its_pulses(answers, events, broadcast, module)
    and has_its_fire_times(answers, events, broadcast, module)
    and has_its_fault(answers, events, broadcast, module)
}
