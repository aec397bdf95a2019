# Notes

## Open questions
- With `--step`, 0 can't always be tried within four dry runs. A module whose new trim fails once it's
  rounded needs the fourth for its old trim, rounded, unless both round to the same. So it doesn't try
  0, even if either run leaves its errors too far apart. One such has no delay, a trim of 19 ms, cues at
  0 s and 5 s, and a step of 12 ms. It fails, though 0 would pass. Is that worth a fifth dry run?

## Rules that must always hold
1. A module is armed before it's sent any cue.
2. A module is sent no cue after it has been told to disarm.
3. A module that returns fewer than two usable sync pulses is reported as unestimated, and none of
   its cues is reported as within tolerance.
4. Every cue in the script is judged exactly once, for the module that owns it.
5. A cue is flagged exactly when its corrected fire time is further from the scripted time than the
   tolerance.
6. A show is never passed if any of its cues or modules couldn't be checked.
7. A module is judged only on what it returned itself, and one that has a fault fails the show.
8. Each cue that's flagged or not checked is listed exactly once, under its own module.
9. The exit code of `check` or `trim` is 0 only if its report was printed and says PASS.
10. No cue is reported as within tolerance if it's more than three spans after its module's last
    usable pulse.
11. A simulated module fires no cue before it has heard a pulse, whatever its trim.
12. A module is reported as trimmed only if a dry run with that trim passed it. So, faults aside,
    `check` on the written field, with the same script and options, passes exactly the modules that
    `trim` counted as passed.
13. A trim never changes the time that a cue is judged against, or another module's result.
14. `trim` never changes a file that already exists.
15. With `--step`, every trim that's printed or written is a multiple of the step, and at most
    1000 ms either way.
16. A show is never passed with a cue's row swallowed by another row's cell.
17. Each result that names a fault names that module's own.

## Other rules
- A pulse is usable if it's one of the show's, and was sent later than the module's last usable
  pulse. So a repeat doesn't count, and when the module heard it makes no difference.
- A module is also unestimated if its clock didn't advance, which means that the line through its
  usable pulses is flat or slopes down.
- The estimate is the least-squares line through the usable pulses, and corrected times are rounded
  to the microsecond before they're judged. A cue exactly at the tolerance passes.
- The default tolerance is 10 ms.
- Pulses start at 0 and end with the first one after the last cue.
- Every module gets the whole script, and fires only its own cues.
- A module aims each cue earlier by its trim, and times that from the last pulse that it heard, on its
  own clock. It fires as soon as its count gets there, even if a pulse was about to set it right, and
  at once if a pulse shows that the cue is overdue.
- A trim changes neither the pulses that are sent nor how they're heard, even if it aims a cue past
  the last of them.
- Overdue cues fire earliest first, at the first pulse that a module hears as at any later one. A cue
  that's already overdue when it's sent, which `check` never does, is timed at the last pulse heard.
- A module that hears no pulse fires nothing, even at the disarm. It's unestimated, and has no fault.
- A cue is "not checked", and not "flagged", if its module is unestimated, gave no fire time for it
  or more than one, or gave one that corrects to over 100,000 years away. It keeps that reason
  if it's out of reach too.
- A module has a fault if it can't be started, crashes, is killed, is stopped by the terminal, times
  out, sends a line that's unreadable or cut short, fires a cue twice, or answers for a pulse or a
  cue that isn't its to answer. Its other answers are still judged, and so are the other modules, but
  the show fails. The report gives only its first fault.
- A module that the checking machine can't start, or times out, has a fault even if the machine is
  to blame. It isn't tried again.
- A module with no cues is still run. It passes if it's estimated and has no fault, however odd its
  clock, and otherwise fails the show.
- Modules are listed in the field's order, and each one's cues in the script's order.
- A control character in a name is printed as U+FFFD, so a name can't add a line to the report. Names
  are compared byte for byte, so two that differ only in such characters look the same there.
- The same files and options give the same report, unless a module has a fault.
- Files are refused if the script is empty, a cue's module isn't in the field, a module is listed
  twice, a module has two cues of one name, two columns have the same name (even ignored ones), or
  the field has an unknown column or an empty cell outside `deaf_from_s` and `trim_ms`. Two modules
  may use the same cue name.
- A script's cell that has a line break and a comma is reported ahead of the script's other mistakes,
  unless its CSV is broken before that row ends. A CR alone counts as a line break. The field's cells
  have no such limit, since a cue whose module was swallowed is refused anyway.
- Times are exact to the microsecond and go up to a billion seconds, and drift up to a million ppm
  either way. A number that's finer or larger is refused, and never rounded.
- A module's earliest and latest errors count every cue that has a corrected time, even one that's
  out of reach, or whose module has a fault.
- The midpoint of those errors is rounded toward zero, to the microsecond, before it's added to the
  old trim. Errors exactly twice the tolerance apart are tried, and so is a trim of exactly 1000 ms.
- `trim`'s second dry run starts only the modules that have a new trim to try. Each keeps its position
  in the field, and so its luck, and gets the whole script and the whole `--timeout` again.
- With `--step`, the two dry runs are followed by up to two more, on the same terms as the second.
  The third starts only the modules whose trim was changed by rounding, and the fourth only those that
  failed it, and that have another trim to go to. Only the nearest multiple of a trim is tried.
- A module that fails without `--step`, and tries 0 only because rounding left its errors too far
  apart, keeps the result that it had without `--step` if that trial flags a cue.
- A module that has a fault in any of those runs can't be checked, even if a later one goes well.
- `--out` refuses a name that's taken by anything, even a folder or a link that leads nowhere. A file
  that appears while the modules run is left alone too, and then the exit code is 3.
- The field is written before the table is printed. If it can't be written there's no table, and if
  the table can't be printed the whole file stays.
- The written field has each trim with three decimals and no plus sign. The rest is as it was read,
  with its quotes, spaces and line endings.
