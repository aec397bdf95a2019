// What one module said in a dry run.
import ./drift { Fit }
import ./units { LocalTime }

// Why a module's run can't be trusted, whatever times it gave.
pub type Fault =
  | bad_reply
  | not_started(reason: Text)
  | timed_out
  | exited(Int)
  | killed(Int)
  | stopped_by_terminal

// `fire_times` is by cue. It has a none for a cue that the module fired more than once.
pub data Answers {
  fit: Fit = Fit(),
  fire_times: Map<Size, LocalTime?> = Map(),
  fault: Fault? = none,
}

// Returns the local time at which the module would fire the cue, if it gave exactly one.
pub fn Answers.fire_time(self, cue: Size) -> LocalTime? {
  claim if @fire_times.has(cue) { result == @fire_times[cue] } else { result is none }

  try @fire_times.get(cue)
}

pub fn Answers.add_fire_time(edit self, cue: Size, time: LocalTime) {
  if @fire_times.has(cue) {
    @fire_times[cue] = none
    @add_fault(:bad_reply)
  } else {
    @fire_times[cue] = time
  }
}

// The first fault is kept, since it may have caused the others.
pub fn Answers.add_fault(edit self, fault: Fault) {
  claim @fault == ((old @fault) else fault)

  if @fault is none { @fault = fault }
}
