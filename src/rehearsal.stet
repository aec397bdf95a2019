// Runs the show on many modules at once, and collects what they say.
import ./answers { Answers, Fault }
import ./broadcast { Broadcast }
import ./drift { Pulse }
import ./protocol { Message, Reply }
import ./show { Hardware, Module }
import ./transcript { events_of, is_faithful }

// `ended` comes once for each module that was started, as its last event. `ready` follows a `full`.
pub type Event = replied(Reply) | garbled | ready | ended(Fault?)

// The modules, each known by its position in the show.
pub port Field {
  // A module that can't be started reports that in its `ended` event.
  start(module: Size, hardware: Hardware) within forever -> done

  // Never waits, so a module that's stuck holds up no other.
  send(module: Size, message: Message) -> queued | full | closed

  next_event() within forever -> event(module: Size, Event)
}

pub type Jobs = Int where it >= 1

// The dry run was stopped before every module had ended.
pub data Interrupted {}

// Whether the broadcast's first `count` messages have all been queued for the module.
spec fn has_taken(broadcast: Broadcast, module: Size, count: Int) -> Bool {
  count <= broadcast.size() and every position in 0..count {
    Field.send(module, broadcast.message(module, position)) returned :queued
  }
}

// Sends the module as much more of the broadcast as it will take. `sent` counts what it has taken.
fn feed(broadcast: Broadcast, module: Size, edit sent: Size) {
  while sent < broadcast.size() {
    if Field.send(module, broadcast.message(module, sent)) is not :queued { return }
    sent += 1
  }
}

// A reply counts only if it's about a pulse that was broadcast, or a cue that the module owns.
fn record(broadcast: Broadcast, module: Size, edit answers: Answers, event: Event) {
  claim every events: [Event] {
    if is_faithful(old answers, events, broadcast, module) {
      is_faithful(answers, events + [event], broadcast, module)
    }
  }

  match event {
    :replied(:sync(sent, heard)) if broadcast.has_pulse(sent) =>
      answers.fit.add(Pulse { sent, heard })
    :replied(:fire(cue, time)) if broadcast.cues.get(cue)?.owner == module =>
      answers.add_fire_time(cue, time)
    :replied(_) | :garbled => answers.add_fault(:bad_reply)
    :ended(some(fault)) => answers.add_fault(fault)
    :ready | :ended(none) => {}
  }
}

// Runs up to `jobs` modules at a time, and returns each one's answers. Those that are `left_out`
// aren't started, and the others keep their positions, on which their luck depends.
pub fn rehearse(
  modules: [Module],
  broadcast: Broadcast,
  jobs: Jobs,
  left_out: Set<Size> = Set(),
) -> List<Answers> {
  claim if succeeds { result.size == modules.size }

  // A module is armed before it's sent any cue, and is sent none once it has been told to disarm.
  claim before Field.send(module, message) {
    if message is :cue(_, _, _) {
      Field.send(module, :arm(module)) returned :queued and Field.send(module, :disarm) never called
    }
  }

  // Each module that isn't left out is started once, with its own hardware, and no other is.
  claim before Field.start(module, hardware) {
    modules.get(module)?.hardware == hardware
      and not left_out.has(module)
      and Field.start(module) never called
  }

  claim if succeeds {
    every module in 0..modules.size { left_out.has(module) or Field.start(module) returned :done }
  }

  // It's sent nothing but the broadcast, in order and with nothing left out.
  claim before Field.send(module, message) {
    any position in 0..broadcast.size() {
      message == broadcast.message(module, position) and has_taken(broadcast, module, position)
    }
  }

  // So no module is disarmed while a cue is still to be sent.
  claim before Field.send(module, message) {
    if message is :disarm {
      every position, cue in broadcast.cues {
        Field.send(module, :cue(position, cue.owner, cue.time)) returned :queued
      }
    }
  }

  // Each module is heard to its end, and its answers hold just what it said itself.
  claim if succeeds {
    every module, said in result {
      events = events_of(Field.next_event.calls, module)
      is_faithful(said, events, broadcast, module)
        and (left_out.has(module) or events.any(event => event is :ended(_)))
    }
  }

  var answers = List.filled(modules.size, Answers {}), sent = List.filled(modules.size, Size(0))
  var next = 0, running = Set<Size>()
  while next < modules.size or not running.is_empty() {
    invariant every module, said in answers {
      is_faithful(said, events_of(Field.next_event.calls, module), broadcast, module)
    }

    invariant every module in 0..next {
      left_out.has(module)
        or running.has(module)
        or events_of(Field.next_event.calls, module).any(event => event is :ended(_))
    }

    invariant every module in 0..next { left_out.has(module) or Field.start(module) returned :done }
    invariant every Field.start(module, _) returned _ { module < next }
    invariant every module, count in sent { has_taken(broadcast, module, count) }
    invariant every module, count in sent {
      (count == 0 or Field.send(module, :arm(module)) returned :queued)
        and (count >= broadcast.size() - 1 or Field.send(module, :disarm) never called)
    }

    if next < modules.size and running.size < jobs {
      if not left_out.has(next) {
        :done = Field.start(next, modules[next].hardware) else fail Interrupted {}
        feed(broadcast, next, edit sent[next])
        running.add(next)
      }

      next += 1
      continue
    }

    spec earlier = Field.next_event.calls
    :event(module, event) = Field.next_event() else fail Interrupted {}

    // The event extends this module's transcript, and no other's.
    spec so_far = events_of(earlier, module)
    prove events_of(Field.next_event.calls, module) == so_far + [event]
    prove every other: Int {
      other == module or events_of(Field.next_event.calls, other) == events_of(earlier, other)
    }

    prove if module < answers.size { is_faithful(answers[module], so_far, broadcast, module) }
    record(broadcast, module, edit answers[module], event)
    prove is_faithful(answers[module], so_far + [event], broadcast, module)

    match event {
      :replied(_) | :garbled => {}
      :ready => feed(broadcast, module, edit sent[module])
      :ended(_) => _ = running.swap_remove(module)
    }
  }

  answers
}
