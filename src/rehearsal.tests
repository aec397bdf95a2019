import random
import ./show { Cue }
import ./simulator { Simulator }
import ./units { Millis }

type FakeModule {
  number: Size,
  simulator: Simulator,
  inbox: List<Message> = [],
  events: Deque<Event> = Deque(),
}

// Runs the simulators in this process. Each has room for only a few messages, and they take turns
// at random.
type FakeField {
  room: Size = 2,
  rng: random.Rng = random.new(0),
  running: List<FakeModule> = [],
  most_running: Size = 0,
}

FakeField is Field {
  fn start(edit self, module: Size, hardware: Hardware) -> Field.start {
    @running.push(FakeModule { number: module, simulator: Simulator(hardware) })
    @most_running = max(@most_running, @running.size)
    :done
  }

  fn send(edit self, module: Size, message: Message) -> Field.send {
    edit fake = @running.first_where(fake => fake.number == module) else return :closed
    if fake.inbox.size >= @room { return :full }
    fake.inbox.push(message)
    :queued
  }

  fn next_event(edit self) -> Field.next_event {
    at = @rng.below(@running.size)
    module = @running[at].number
    event = @running[at].next_event()
    if event is :ended(_) { _ = @running.remove(at) }
    :event(module, event)
  }
}

fn FakeModule.next_event(edit self) -> Event {
  if @events.is_empty() {
    for message in replace(edit @inbox, []) {
      replies = @simulator.receive(message) catch _ { panic("a message came out of order") }
      for reply in replies { @events.push_back(:replied(reply)) }
    }

    @events.push_back(if @simulator.is_disarmed() { :ended(none) } else { :ready })
  }

  @events.pop_front() else panic("an event was just added")
}

type Few = Int where 1 <= it <= 4

// Each module's clock is as many milliseconds ahead as its number.
fn four_modules() -> List<Module> {
  List.filled_by(4, n => Module { name: "{n}", hardware: Hardware { offset_ms: Millis(n) } })
}

// Each `expect before` looks back from every call, so its cost grows as the square of the script.
type ShortScript = List<(Few, u8)> where it.size <= 12

test "each module is armed before any cue reaches it, and gets none after it's disarmed" (
  script: ShortScript,
  room: Few,
  jobs: Few,
  seed: u8,
) with Field = FakeField { room, rng: random.new(seed) } {
  cues = script.map(((owner, time)) => Cue { name: "", owner: owner - 1, time })
  _ = rehearse(four_modules(), Broadcast(cues, 50), jobs)

  expect before Field.send(module, message) {
    message is not :cue(_, _, _) or Field.send(module, :arm(module)) returned :queued
  }

  expect before Field.send(module, message) {
    message is not :cue(_, _, _) or Field.send(module, :disarm) never called
  }

  // Those would hold of a run that sent nothing.
  for module in 0..4 {
    expect Field.send(module, :disarm) returned :queued
    for position, cue in cues {
      expect Field.send(module, :cue(position, cue.owner, cue.time)) returned :queued
    }
  }
}

test "modules run side by side, and each one's answers are kept apart" (
  script: [(Few, u8)],
  room: Few,
  jobs: Few,
  seed: u8,
) with Field = FakeField { room, rng: random.new(seed) } {
  cues = script.map(((owner, time)) => Cue { name: "", owner: owner - 1, time })
  broadcast = Broadcast(cues, 50)
  answers = rehearse(four_modules(), broadcast, jobs)

  expect Field.most_running == jobs and Field.start.calls.size == 4
  for module, said in answers {
    expect said.fault is none and said.fit.usable_pulses == broadcast.pulses()
    for position, cue in cues {
      expect said.fire_time(position)
        == if cue.owner == module { cue.time + 1000 * module } else { none }
    }
  }
}

test "a module that's left out isn't started, and the others answer as they would with it" (
  is_left_out: [Bool; 4],
  jobs: Few,
  seed: u8,
) with Field = FakeField { rng: random.new(seed) } {
  modules =
    List.filled(4, Module { name: "", hardware: Hardware { jitter_ms: 1, loss_percent: 30 } })
  cues = List.filled_by(4, owner => Cue { name: "", owner, time: 500 })
  left_out = Set.of(List.filled_by(4, n => Size(n)).filter(module => is_left_out[module]))
  partial = rehearse(modules, Broadcast(cues, 50), jobs, left_out)
  expect Field.start.calls.size == 4 - left_out.size

  whole = rehearse(modules, Broadcast(cues, 50), jobs)
  for module, said in partial {
    expected = if is_left_out[module] { Answers {} } else { whole[module] }
    expect said.fit.latest == expected.fit.latest and said.fire_times == expected.fire_times
  }
}

test "a reply about another module's cue, or about nothing that was sent, is a fault"
    with Field = FakeField {} {
  cues = [Cue { name: "", owner: 1, time: 5 }]
  Field.next_event.answer_next(
    :event(0, each(:garbled, :replied(:fire(0, 5)), :replied(:fire(1, 5)), :replied(:sync(7, 7))))
  )
  answers = rehearse(four_modules(), Broadcast(cues, 50), 4)
  expect answers.map(said => said.fault) == [:bad_reply, none, none, none]
  expect answers[0].fit.usable_pulses == 2 and answers[0].fire_times.is_empty()
}

test "a pulse that's between two of the show's, or after the last, is a fault and isn't counted"
    with Field = FakeField {} {
  sent = each(250, 499, 600, 1_000_000)
  Field.next_event.answer_next(:event(0, :replied(:sync(sent, sent))))
  answers = rehearse(four_modules(), Broadcast([Cue { name: "", owner: 1, time: 400 }], 100), 4)
  expect answers[0].fault == :bad_reply and answers[0].fit.usable_pulses == 6
}

test "a cue that's fired twice is a fault, and has no fire time" with Field = FakeField {} {
  // The module goes on to fire it at 5.
  Field.next_event.answer_next(:event(0, :replied(:fire(0, each(5, 6)))))
  answers = rehearse(four_modules(), Broadcast([Cue { name: "", owner: 0, time: 5 }], 50), 4)
  expect answers.map(said => said.fault) == [:bad_reply, none, none, none]
  expect answers[0].fire_time(0) is none
}

test "an interrupted run gives no answers" with Field = FakeField {} {
  if each(true, false) {
    Field.start.answer_next(:canceled)
  } else {
    Field.next_event.answer_next(:canceled)
  }

  expect rehearse(four_modules(), Broadcast([], 50), 4) fails Interrupted {}
}
