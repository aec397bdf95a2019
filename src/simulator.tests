import ./units { Millis, Seconds, ShowTime }

fn replies_to(hardware: Hardware, messages: [Message]) -> List<Reply> {
  var module = Simulator(hardware), replies = List<Reply>()
  for message in messages { replies.append(module.receive(message)) }
  replies
}

// Module 1 has cues at 2.5 s and 1 s, and another module has one between them.
const short_show: List<Message> = [
  :arm(1),
  :cue(0, 1, 2_500_000),
  :cue(1, 0, 1_500_000),
  :cue(2, 1, 1_000_000),
  :sync(0),
  :sync(1_000_000),
  :sync(2_000_000),
  :sync(3_000_000),
  :disarm,
]

test "a module fires its own cues, counting from the last pulse" {
  expect replies_to(Hardware { offset_ms: -7, drift_ppm: 100, delay_ms: 0.002 }, short_show) == [
    :sync(0, -7_000),
    :fire(2, 993_002),
    :sync(1_000_000, 993_100),
    :sync(2_000_000, 1_993_200),
    :fire(0, 2_493_202),
    :sync(3_000_000, 2_993_300),
  ]
}

test "a slow clock fires an overdue cue as soon as it hears a pulse" {
  expect replies_to(Hardware { drift_ppm: -600_000 }, short_show) == [
    :sync(0, 0),
    :sync(1_000_000, 400_000),
    :fire(2, 400_000),
    :sync(2_000_000, 800_000),
    :sync(3_000_000, 1_200_000),
    :fire(0, 1_200_000),
  ]
}

test "a module that goes deaf carries on by its own clock" {
  expect replies_to(Hardware { offset_ms: 7, drift_ppm: 100, deaf_from_s: 1 }, short_show)
    == [:sync(0, 7_000), :fire(2, 1_007_000), :fire(0, 2_507_000)]
}

test "a module that loses every pulse fires nothing" {
  expect replies_to(Hardware { offset_ms: 7, loss_percent: 100 }, short_show).is_empty()
}

test "a cue that's already overdue when it's sent fires at the last pulse, and not before" {
  expect replies_to(Hardware {}, [:arm(0), :sync(9), :cue(0, 0, 5), :disarm])
    == [:sync(9, 9), :fire(0, 9)]
}

test "a trim aims each cue earlier, and it's timed from the last pulse before that" {
  expect replies_to(Hardware { drift_ppm: 100, trim_ms: 600 }, short_show) == [
    :sync(0, 0),
    :fire(2, 400_000),
    :sync(1_000_000, 1_000_100),
    :fire(0, 1_900_100),
    :sync(2_000_000, 2_000_200),
    :sync(3_000_000, 3_000_300),
  ]
}

test "a cue that's aimed before the show waits for the first pulse" {
  expect replies_to(Hardware { trim_ms: 14 }, [:arm(0), :cue(0, 0, 5), :sync(0), :disarm])
    == [:sync(0, 0), :fire(0, 0)]
}

test "a cue that's aimed after the last pulse still fires" {
  time = each(5, max_micros)
  expect replies_to(Hardware { trim_ms: -1000 }, [:arm(0), :cue(0, 0, time), :sync(9), :disarm])
    == [:sync(9, 9), :fire(0, time + 1_000_000)]
}

test "a trim doesn't change how the pulses are heard" (hardware: Hardware) {
  untrimmed = Hardware { ..hardware, trim_ms: none }
  expect replies_to(hardware, short_show).filter(reply => reply is :sync(_, _))
    == replies_to(untrimmed, short_show).filter(reply => reply is :sync(_, _))
}

test "jitter and loss are as large as the hardware says" {
  pulses: List<Message> = List.filled_by(1000, n => :sync(n * 1_000_000))
  errors = replies_to(Hardware { jitter_ms: 0.002, loss_percent: 30 }, [Message.arm(0)] + pulses)
    .filter_map(reply => if reply is :sync(sent, heard) { heard - sent } else { none })
  expect 650 <= errors.size <= 750
  expect errors.min() == -2 and errors.max() == 2
}

// Returns the local time at which a cue that's aimed at `time` comes due, given the pulses heard.
fn due_at(heard: [(PulseTime, LocalTime)], time: Int) -> Int {
  var due = Int.max_value()
  for (sent, local) in heard {
    if due < local { break }
    if time <= sent { return local }
    due = local + (time - sent)
  }

  due
}

// The whole program's model takes a module's answers as given, so this checks them.
test "a module's answers follow from its hardware" (
  hardware: Hardware,
  cues: [(Bool, ShowTime)],
  module: u8,
) {
  last_cue = cues.map(cue => cue.1).max() else 0
  pulses = List.filled_by(9, n => n * (last_cue / 8 + 1))
  var messages: List<Message> = [:arm(module)]
  for cue, (is_own, time) in cues {
    messages.push(:cue(cue, if is_own { module } else { Int(module) + 1 }, time))
  }

  messages += pulses.map(sent => Message.sync(sent)) + [Message.disarm]
  replies = replies_to(hardware, messages)
  heard =
    replies.filter_map(reply => if reply is :sync(sent, local) { (sent, local) } else { none })

  // It hears only pulses from before it goes deaf, and all of those if it loses none.
  audible = pulses.filter(sent => not (hardware.deaf_from_s is some(deaf) and sent >= deaf.units))
  expect heard.all(pulse => audible.has(pulse.0))
  if hardware.loss_percent == 0 { expect heard.map(pulse => pulse.0) == audible }

  // These are in billionths of a microsecond, and rounding may add half a microsecond.
  billion = i128(1_000_000_000)
  for (sent, local) in heard {
    exact = billion * hardware.offset_ms.units + (billion + hardware.drift_ppm.units) * sent
    expect (billion * local - exact).abs() <= billion * hardware.jitter_ms.units + billion / 2
  }

  for cue, (is_own, time) in cues {
    var expected = List<Reply>()
    if is_own and not heard.is_empty() {
      aim = time - (hardware.trim_ms?.units else 0)
      expected.push(:fire(cue, due_at(heard, aim) + hardware.delay_ms.units))
    }

    expect replies.filter(reply => reply is :fire(fired, _) and fired == cue) == expected
  }
}

type Gap = Int where 1 <= it <= 1000
type Instant = Int where 0 <= it <= 1000

// Returns what the module's clock reads at each pulse that it hears, and as it fires its one cue.
fn timings(hardware: Hardware, time: ShowTime, gap: Gap) -> (List<(Int, Int)>, List<Int>) {
  pulses = List.filled_by(time / gap + 2, n => Message.sync(n * gap))
  var heard = List<(Int, Int)>(), fired = List<Int>()
  for reply in replies_to(
    hardware,
    [Message.arm(0), :cue(0, 0, time)] + pulses + [Message.disarm],
  ) {
    match reply {
      :sync(sent, local) => heard.push((sent, local))
      :fire(_, local) => fired.push(local)
    }
  }

  expect fired.size == if heard.is_empty() { 0 } else { 1 }
  (heard, fired)
}

// A module that has heard a pulse is run again, and goes deaf at a later one.
test "a pulse can't change a firing that came before it, and never leaves an overdue cue waiting" (
  hardware: Hardware,
  jitter: u8,
  trim: i8,
  time: Instant,
  gap: Gap,
  cut: u8,
) {
  hearing = Hardware {
    ..hardware,
    jitter_ms: Millis.units(jitter),
    delay_ms: 0,
    deaf_from_s: none,
    trim_ms: Millis.units(trim),
  }

  (heard, fired) = timings(hearing, time, gap)
  if heard.size < 2 { return }

  (sent, local) = heard[1 + cut % (heard.size - 1)]
  (_, fired_if_deaf) = timings(Hardware { ..hearing, deaf_from_s: Seconds.units(sent) }, time, gap)
  if fired_if_deaf[0] < local { expect fired == fired_if_deaf }
  if time - trim <= sent and heard.map(pulse => pulse.1).is_sorted() { expect fired[0] <= local }
}

// The cues and pulses come in any order.
test "a module fires no cue before it has heard a pulse" (
  hardware: Hardware,
  steps: [(Bool, ShowTime)],
) {
  var messages: List<Message> = [:arm(0)]
  for n, (is_cue, time) in steps {
    messages.push(if is_cue { :cue(n, 0, time) } else { :sync(time) })
  }

  replies = replies_to(hardware, messages + [Message.disarm])
  for n, reply in replies {
    :fire(_, fired) = reply else continue
    expect replies[..n].any(earlier => earlier is :sync(_, heard) and heard <= fired)
  }
}

test "a module takes cues only while it's armed" {
  expect replies_to(Hardware {}, [:cue(0, 0, 0)]) fails :not_armed
  expect replies_to(Hardware {}, [:arm(0), :disarm, :cue(0, 0, 0)]) fails :not_armed
  expect replies_to(Hardware {}, [:arm(0), :disarm, :arm(0)]) fails :already_armed
}

test "no hardware or message makes a module panic" (hardware: Hardware, messages: List<Message>) {
  var module = Simulator(hardware)
  for message in [Message.arm(0)] + messages {
    _ = module.receive(message) catch _ { continue }
  }
}
