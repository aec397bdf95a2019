test "a message reads back as it was written" (message: Message) {
  expect parse_message(message.line().trim_suffix("\n")) == message
}

test "a reply reads back as it was written" (reply: Reply) {
  expect parse_reply(reply.line().trim_suffix("\n")) == reply
}

test "a damaged reply isn't read" {
  line = each("", "fire", "fire 1", "fire 1 2 3", "fire -1 2", "fire 1 2.5", "fire 1 ", "arm 1")
  expect parse_reply(line) is none
}

expect parse_reply("sync 0 9000000000000000") is none
expect parse_message("disarm now") is none
