// A helper for the tests of the modules that judge answers.
import ./drift { Pulse }

// The answers of a module whose clock read `heard` at pulses a second apart, from 0 s on. `fired`
// has each cue that it fired, and what its clock read then.
pub fn answers_with(
  heard: [LocalTime],
  fired: [(Size, LocalTime)],
  fault: Fault? = none,
) -> Answers {
  var answers = Answers { fault }
  for n, time in heard { answers.fit.add(Pulse { sent: n * 1_000_000, heard: time }) }
  for (cue, time) in fired { answers.add_fire_time(cue, time) }
  answers
}
