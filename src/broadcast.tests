fn messages_for(module: Size, cues: [Cue], interval: Interval) -> List<Message> {
  broadcast = Broadcast(cues, interval)
  List.filled_by(broadcast.size(), position => broadcast.message(module, position))
}

test "a module is sent the whole script, and pulses until after the last cue" {
  cues = [Cue { name: "1", owner: 0, time: 20 }, Cue { name: "2", owner: 3, time: 5 }]
  expect messages_for(3, cues, 10)
    == [:arm(3), :cue(0, 0, 20), :cue(1, 3, 5), :sync(0), :sync(10), :sync(20), :sync(30), :disarm]
}

test "even the shortest show has two pulses" {
  expect messages_for(0, [Cue { name: "1", owner: 0, time: 0 }], 10)
    == [:arm(0), :cue(0, 0, 0), :sync(0), :sync(10), :disarm]
}

test "the longest show's last pulse is in range" {
  cues = [Cue { name: "1", owner: 0, time: max_micros }]
  broadcast = Broadcast(cues, each(1, max_micros - 1, max_micros))
  expect broadcast.message(0, broadcast.size() - 2) is :sync(sent) and sent > max_micros
}

test "a broadcast knows which pulses it sends" (time: u8, gap: u8) {
  cues = [Cue { name: "1", owner: 0, time }]
  interval = Int(gap) + 1
  messages = messages_for(0, cues, interval)
  for sent in 0..600 {
    expect Broadcast(cues, interval).has_pulse(sent) == messages.has(:sync(sent))
  }
}
