# Notes

## Rules that must always hold
1. A module is armed before it's sent any cue, and is sent none after it has been told to disarm.
2. A module that returns fewer than two usable sync pulses is reported as unestimated, and none of
   its cues is reported as within tolerance.
3. Every cue in the script is judged exactly once, for the module that owns it. If it's flagged or
   not checked, it's listed exactly once, under that module.
4. A cue is flagged exactly when its corrected fire time is further from the scripted time than the
   tolerance. A trim never changes the time that it's judged against.
5. No cue is reported as within tolerance if it's more than three spans after its module's last
   usable pulse.
6. A show is never passed if a cue or a module couldn't be checked, a module has a fault, or a cue's
   row was swallowed by another row's cell.
7. A module is judged only on what it returned itself. Its result never names another module's
   fault, or changes with another's trim.
8. The exit code of `check` or `trim` is 0 only if its report was printed and says PASS.
9. A simulated module fires no cue before it has heard a pulse, whatever its trim.
10. A module is reported as trimmed only if a dry run with that trim passed it. So, faults aside,
    `check` on the written field, with the same script and options, passes exactly the modules that
    `trim` counted as passed.
11. `trim` never changes a file that already exists.
12. With `--step`, every trim that's printed or written is a multiple of the step, and at most
    1000 ms either way.

## Other rules
**The files**
- They're refused if the script is empty, a cue's module isn't in the field, a module is listed
  twice, a module has two cues of one name, two columns have the same name (even ignored ones), or
  the field has an unknown column or an empty cell outside `deaf_from_s` and `trim_ms`. Two modules
  may use the same cue name.
- A script's cell that has a line break and a comma is reported ahead of the script's other mistakes,
  unless its CSV is broken before that row ends. A CR alone counts as a line break.
- Times are exact to the microsecond and go up to a billion seconds, and drift up to a million ppm
  either way. A number that's finer or larger is refused, and never rounded.

**The simulated modules**
- Every module gets the whole script, and fires only its own cues. It refuses a cue that comes while
  it isn't armed.
- Pulses start at 0 and end with the first one after the last cue. A trim changes neither the pulses
  nor how they're heard, even if it aims a cue past the last of them.
- A module fires as soon as its count gets to a cue, even if a pulse was about to set it right.
- Cues that a pulse shows to be overdue fire at once, earliest first. One that's already overdue when
  it's sent, which `check` never does, is timed at the last pulse heard.
- A module that hears no pulse fires nothing, even at the disarm. That isn't a fault.

**Judging**
- A pulse is usable if it's one of the show's, and was sent later than the module's last usable
  pulse. So a repeat doesn't count, and when the module heard it makes no difference.
- A module's clock didn't advance if the line through its usable pulses is flat or slopes down.
- A cue is "not checked" if its module is unestimated, gave no fire time for it or more than one, or
  gave one that corrects to over 100,000 years away. It gets that reason even if it's out of reach too.
- A module has a fault if it can't be started, crashes, is killed, is stopped by the terminal, times
  out, sends a line that's unreadable or cut short, fires a cue twice, or answers for a pulse or a
  cue that isn't its to answer. It isn't tried again, even if the checking machine is to blame. Its
  other answers are still judged, and so are the other modules. Only its first fault is reported.
- A module with no cues is still run. It passes if it's estimated and has no fault, however odd its
  clock.

**The reports**
- Modules are listed in the field's order, and each one's cues in the script's order.
- A control character in a name is printed as U+FFFD, so a name can't add a line to the report. Names
  are compared byte for byte, so two that differ only in such characters look the same there.
- The same files and options give the same report, unless a module has a fault.

**Trimming**
- A module's earliest and latest errors count every cue that has a corrected time, even one that's
  out of reach, or whose module has a fault. Their midpoint is rounded toward zero, to the
  microsecond, before it's added to the old trim.
- Each dry run after the first starts only the modules that have a trim to try in it. Each keeps its
  position in the field, and so its luck, and gets the whole script and the whole `--timeout` again.
- `--out` refuses a name that's taken by anything, even a folder or a link that leads nowhere. A file
  that appears while the modules run is left alone too, and then the exit code is 3.
- The field is written before the table is printed. If it can't be written there's no table, and if
  the table can't be printed the whole file stays.
- The written field has each trim with three decimals and no plus sign, and keeps the quotes, spaces
  and line endings that it was read with.
