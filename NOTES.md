# Notes

## Open questions
- **When does a module fire?** The spec doesn't say how a module times a cue. Here it counts on its
  own clock from the last pulse that it heard, so drift shows up where pulses are lost.
- **Are two pulses always enough?** The spec draws the line at two, and so does the program. But two
  jittery pulses that are close together give a poor estimate for a cue minutes later, which may
  then be wrongly flagged or wrongly passed. The report shows how many pulses each estimate rests on.
- **What is the tolerance?** The spec gives no number. It's 10 ms unless the crew sets another.

## Rules that must always hold
1. A module is armed before it's sent any cue.
2. A module is sent no cue after it has been told to disarm.
3. A module that returns fewer than two usable sync pulses is reported as unestimated, and none of
   its cues is reported as within tolerance.
4. Every cue in the script is judged exactly once, for the module that owns it.
5. A cue is flagged exactly when its corrected fire time is further from the scripted time than the
   tolerance.
6. A show is never passed if any of its cues or modules couldn't be checked.
