# Reviews

## 2027-01-07, of 7ab6bdf
**No bug found.** Three known gaps could hurt a crew, and are below for the owner to decide.

### What was tried
- About 2,000 random shows of 12 modules, through `trim` with and without `--step` and then `check` on
  the written field, against a separate model. They had ties, trims near 1000 ms, cues on pulses, and
  every kind of hardware. Each trim, error, result and flagged cue agreed. The model took its random
  jitter and loss from `dryrun module`.
- The edges of each option, and odd CSV: byte-order marks, blank lines, quotes, spaces, mixed line
  endings, control characters, repeated columns and a file given twice over.
- Pipes, links, closed streams, few open files, the field and the program replaced during a run, six
  runs racing for one `--out`, and `trim` killed midway.
- Killing or stopping a module at random during `trim --step`. At most that module's row changed, and
  only to `can't be checked`.
- Size. `trim --step` took 8 s on 1,000 modules and 20,000 cues, 20 s on 20,000 modules, and under a
  second on 300,000 cues. `check` took 20 s on 60 modules with 1.8 million pulses each.

### For the owner to decide
**1. Jitter can pass a cue that's far off, and `trim` can then spoil a good module.** README.md warned
only of "a verdict that's close". This follows SPEC.md, which judges the corrected time, and the cue is
within three spans. The script is `cue,module,time_s` / `1,a,40`, and the field is:

    module,jitter_ms,deaf_from_s,trim_ms
    a,5,11,0

The module has no offset or drift, so the time that `dryrun module` gives for its firing is the real one.

| Field | What the program says | When it really fires |
|-|-|-|
| As above | The cue is off | 0.063 ms early |
| With the trim that `trim` gives it, +18.774 | `trimmed`, an error of -0.010 ms, PASS | 18.837 ms early |
| With `trim_ms` 28 | `within tolerance`, PASS | 28.063 ms early |

The trial has the same luck as the first run, so it repeats the estimate's mistake. Of 200 modules like
the one above, 61 were `trimmed` to really fire over 10 ms off. With 2 ms of jitter, two pulses and a cue
at 4 s, 29 of 200 modules with a 16 ms delay passed. Neither happened with 0.2 ms of jitter, or when the
modules heard every pulse. Should a cue's reach depend on how scattered its module's pulses are?

**2. `--step` can change the results and the exit code, though its ticket says that they stay.** This
is the open question in NOTES.md. The script is `cue,module,time_s` / `1,a,5`, and the field is
`module,delay_ms,trim_ms` / `a,12,12`. `trim` passes it. With `--step 25ms` its trim becomes 0, its row
says `cue 1 is flagged even when trimmed`, and the exit code is 1. The module does fail with that trim,
so FAIL is the safe answer. But nothing tells the crew that the step is to blame.

**3. A file that's cut short can pass without a warning.** With that script, the field
`module,delay_ms` / `a,25` fails. Without its last two bytes it ends in `a,2`, and passes. A script
that has lost its last rows is accepted too, and a module that's left with no cues is `within tolerance`,
even with a 500 ms delay. CSV can't show either for certain. Should a last line with no ending, or a
module with no cues, get a warning?

### What's called proved
README.md said that a row "keeps its result" when it's rounded. The claim compares it with the advice
before rounding, but doesn't say that this came from the user's show and options. In a scratch copy that
worked that advice out with half the tolerance, all six claims of `advise_in_steps` were still proved.
The committed code is right, and it's tested, so only README.md needs to change.

## 2027-01-07, of b41dfd5
**No bug found.** This review looked where the one above didn't. Its three questions are still open,
and four more are below.

### What was tried
All of it ran on the release build, made as README.md says.
- 3,000 shows at the limits of every column, with pulses from 1us to a billion seconds apart. None
  crashed or gave a module a fault.
- 6,000 fields with shuffled columns, quotes, line breaks in names and names that look like headings,
  half of them then damaged at random. Each was refused, or written with its other cells unchanged.
- For each of those shows that ran, the written trims were the table's, `check` passed just the modules
  that `trim` counted, and trimming again changed no trim or error.
- Numbers as people and spreadsheets write them, other separators and encodings, and wide or invisible
  characters. No number was misread. `1e-3` is accepted, but `1e3` is refused with a message about
  decimal places.
- Odd names for `--out`: 255 bytes, not UTF-8, through links, and in a folder that's missing.
- Odd ways to start it: signals ignored or blocked, no environment, a deleted working folder, one
  core, a terminal, and a slow non-blocking pipe. The report was the same each time.
- Ctrl-C and other signals to the main process, which left no file and no module behind, and Ctrl-Z.
- `--jobs` from 1 to 1,000, 300,000 cues at one instant or in reverse, 16,000 columns and a cue name of
  20,000 letters. Each took under 3 s.

### For the owner to decide
**4. A PASS is one draw of luck, and moving a row can change it.** NOTES.md says that a module's luck
depends on its position, but README.md doesn't. The script is `cue,module,time_s` / `1,a,0.5` /
`2,b,5` / `3,c,6`. The field `module,loss_percent` / `a,20` / `b,0` / `c,0` passes. With `a` moved to
the end, cue 1 is 500 ms late, since `a` misses the first pulse. Of 1,000 such modules, 192 failed. So
the first field gets a PASS, however often it's run, for an opening cue that's late one time in five.
Should a cue that depends on one or two lossy pulses get a warning, or should several draws be tried?

**5. Ditto marks in an ignored column can hide a cue.** The field is `module,delay_ms` / `a,2` /
`b,500`, and the script is typed by hand:

    cue,module,time_s,effect
    1,a,5,red peony
    2,a,6,"
    3,b,7,"

Both `check` and `trim` say PASS, and never judge cue 3. With `same` in place of each `"`, it's flagged
as 500 ms late. The file is valid CSV, in which cue 3's line is part of cue 2's effect, so this isn't
counted as a bug. Only the counts of cues in `check` give it away. Should a cell that has a line break
get a warning?

**6. `trim` can give up on a module that only needs its old trim removed.** The script is
`cue,module,time_s` / `1,a,0` / `2,a,5`, and the field is `module,delay_ms,trim_ms` / `a,2,25`, as
after a slow module is replaced. `trim` keeps the 25 and says `errors too far apart`, at -23 and +2 ms.
With a trim of 0 it passes, with both cues at +2 ms. This follows README.md's rule, but the errors are
apart only because the opening cue can't fire early. Should `trim` try 0 before it gives up?

**7. `trim` doesn't say why a module can't be checked, even if the checking machine is to blame.** Take
60 modules, each with a 20 ms delay and a cue at 5 s. With 256 open files allowed, all are `trimmed`.
With 64, 33 say `can't be checked`, just as a deaf module does, and nothing is printed on standard
error. `check` says `couldn't be started (too many files are open)`. A Ctrl-Z that outlasts `--timeout`
gives the same bare row, and then a later `check` can't show the cause. FAIL is the safe answer, but
should `trim` name the fault?

### Since then
The owner has decided 2 and 4 to 7, and README.md has the rules. 1 and 3 are still open.
