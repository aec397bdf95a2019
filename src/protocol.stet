// What the controller and a module say to each other. Each message is a line of text.
import ./units { LocalTime, PulseTime, ShowTime }

// From the controller to a module. Modules and cues are named by their positions in the show.
pub type Message =
  | arm(module: Size)
  | cue(cue: Size, owner: Size, time: ShowTime)
  | sync(sent: PulseTime)
  | disarm

// From a module to the controller.
pub type Reply = sync(sent: PulseTime, heard: LocalTime) | fire(cue: Size, time: LocalTime)

pub fn Message.line(self) -> Text {
  match self {
    :arm(module) => "arm {module}\n"
    :cue(cue, owner, time) => "cue {cue} {owner} {time}\n"
    :sync(sent) => "sync {sent}\n"
    :disarm => "disarm\n"
  }
}

pub fn Reply.line(self) -> Text {
  match self {
    :sync(sent, heard) => "sync {sent} {heard}\n"
    :fire(cue, time) => "fire {cue} {time}\n"
  }
}

// Splits a line, which has no line ending, into its first word and the numbers after it.
fn split_line(line: [u8]) -> (Str, List<Int>)? {
  (word, rest) = (try line.utf8()).cut(' ')
  var numbers = List<Int>()
  if rest is some(digits) {
    for number in digits.split(' ') { numbers.push(try number.to_int()) }
  }

  (word, numbers)
}

pub fn parse_message(line: [u8]) -> Message? {
  match try split_line(line) {
    ("arm", [module]) => :arm(try Size.of(module))
    ("cue", [cue, owner, time]) => :cue(try Size.of(cue), try Size.of(owner), try ShowTime.of(time))
    ("sync", [sent]) => :sync(try PulseTime.of(sent))
    ("disarm", []) => :disarm
    else => none
  }
}

pub fn parse_reply(line: [u8]) -> Reply? {
  match try split_line(line) {
    ("sync", [sent, heard]) => :sync(try PulseTime.of(sent), try LocalTime.of(heard))
    ("fire", [cue, time]) => :fire(try Size.of(cue), try LocalTime.of(time))
    else => none
  }
}
