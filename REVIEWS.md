# Reviews

## 2027-01-07, of 7ab6bdf
**No bug found.** Three known gaps could hurt a crew, and are below for the owner to decide.

### What was tried
- About 2,000 random shows of 12 modules, through `trim` with and without `--step` and then `check` on
  the written field, against a separate model. They had ties, trims near 1000 ms, cues on pulses, and
  every kind of hardware. Each trim, error, result and flagged cue agreed. The model took its random
  jitter and loss from `dryrun module`.
- The edges of each option, and odd CSV: byte-order marks, blank lines, quotes, spaces, mixed line
  endings, control characters, repeated columns and a file given twice over.
- Pipes, links, closed streams, few open files, the field and the program replaced during a run, six
  runs racing for one `--out`, and `trim` killed midway.
- Killing or stopping a module at random during `trim --step`. At most that module's row changed, and
  only to `can't be checked`.
- Size. `trim --step` took 8 s on 1,000 modules and 20,000 cues, 20 s on 20,000 modules, and under a
  second on 300,000 cues. `check` took 20 s on 60 modules with 1.8 million pulses each.

### For the owner to decide
**1. Jitter can pass a cue that's far off, and `trim` can then spoil a good module.** README.md warned
only of "a verdict that's close". This follows SPEC.md, which judges the corrected time, and the cue is
within three spans. The script is `cue,module,time_s` / `1,a,40`, and the field is:

    module,jitter_ms,deaf_from_s,trim_ms
    a,5,11,0

The module has no offset or drift, so the time that `dryrun module` gives for its firing is the real one.

| Field | What the program says | When it really fires |
|-|-|-|
| As above | The cue is off | 0.063 ms early |
| With the trim that `trim` gives it, +18.774 | `trimmed`, an error of -0.010 ms, PASS | 18.837 ms early |
| With `trim_ms` 28 | `within tolerance`, PASS | 28.063 ms early |

The trial has the same luck as the first run, so it repeats the estimate's mistake. Of 200 modules like
the one above, 61 were `trimmed` to really fire over 10 ms off. With 2 ms of jitter, two pulses and a cue
at 4 s, 29 of 200 modules with a 16 ms delay passed. Neither happened with 0.2 ms of jitter, or when the
modules heard every pulse. Should a cue's reach depend on how scattered its module's pulses are?

**2. `--step` can change the results and the exit code, though its ticket says that they stay.** This
is the open question in NOTES.md. The script is `cue,module,time_s` / `1,a,5`, and the field is
`module,delay_ms,trim_ms` / `a,12,12`. `trim` passes it. With `--step 25ms` its trim becomes 0, its row
says `cue 1 is flagged even when trimmed`, and the exit code is 1. The module does fail with that trim,
so FAIL is the safe answer. But nothing tells the crew that the step is to blame.

**3. A file that's cut short can pass without a warning.** With that script, the field
`module,delay_ms` / `a,25` fails. Without its last two bytes it ends in `a,2`, and passes. A script
that has lost its last rows is accepted too, and a module that's left with no cues is `within tolerance`,
even with a 500 ms delay. CSV can't show either for certain. Should a last line with no ending, or a
module with no cues, get a warning?

### What's called proved
README.md said that a row "keeps its result" when it's rounded. The claim compares it with the advice
before rounding, but doesn't say that this came from the user's show and options. In a scratch copy that
worked that advice out with half the tolerance, all six claims of `advise_in_steps` were still proved.
The committed code is right, and it's tested, so only README.md needs to change.
