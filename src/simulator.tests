fn replies_to(hardware: Hardware, messages: [Message]) -> List<Reply> {
  var module = Simulator(hardware), replies = List<Reply>()
  for message in messages { replies.append(module.receive(message)) }
  replies
}

// Module 1 has cues at 2.5 s and 1 s, and another module has one between them.
const short_show: List<Message> = [
  :arm(1),
  :cue(0, 1, 2_500_000),
  :cue(1, 0, 1_500_000),
  :cue(2, 1, 1_000_000),
  :sync(0),
  :sync(1_000_000),
  :sync(2_000_000),
  :sync(3_000_000),
  :disarm,
]

test "a module fires its own cues, counting from the last pulse" {
  expect replies_to(Hardware { offset_ms: -7, drift_ppm: 100, delay_ms: 0.002 }, short_show) == [
    :sync(0, -7_000),
    :sync(1_000_000, 993_100),
    :fire(2, 993_102),
    :sync(2_000_000, 1_993_200),
    :fire(0, 2_493_202),
    :sync(3_000_000, 2_993_300),
  ]
}

test "a module that goes deaf carries on by its own clock" {
  expect replies_to(Hardware { offset_ms: 7, drift_ppm: 100, deaf_from_s: 1 }, short_show)
    == [:sync(0, 7_000), :fire(2, 1_007_000), :fire(0, 2_507_000)]
  expect replies_to(Hardware { offset_ms: 7, loss_percent: 100 }, short_show)
    == [:fire(2, 1_000_000), :fire(0, 2_500_000)]
}

test "jitter and loss are as large as the hardware says" {
  pulses: List<Message> = List.filled_by(1000, n => :sync(n * 1_000_000))
  errors = replies_to(Hardware { jitter_ms: 0.002, loss_percent: 30 }, [Message.arm(0)] + pulses)
    .filter_map(reply => if reply is :sync(sent, heard) { heard - sent } else { none })
  expect 650 <= errors.size <= 750
  expect errors.min() == -2 and errors.max() == 2
}

test "a module takes cues only while it's armed" {
  expect replies_to(Hardware {}, [:cue(0, 0, 0)]) fails :not_armed
  expect replies_to(Hardware {}, [:arm(0), :disarm, :cue(0, 0, 0)]) fails :not_armed
  expect replies_to(Hardware {}, [:arm(0), :disarm, :arm(0)]) fails :already_armed
}

test "no hardware or message makes a module panic" (hardware: Hardware, messages: List<Message>) {
  var module = Simulator(hardware)
  for message in [Message.arm(0)] + messages {
    _ = module.receive(message) catch _ { continue }
  }
}
