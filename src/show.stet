// The show that's to be checked: the modules in the field, and the script's cues.
import cli
import csv
import ./units { Millis, Ppm, Seconds, ShowTime }

type Name = Text where not it.is_blank(), "can't be blank"

type Time = Seconds where 0 <= it <= 1_000_000_000
type Offset = Millis where -1_000_000_000_000 <= it <= 1_000_000_000_000
type Lag = Millis where 0 <= it <= 1_000_000_000_000  // A jitter or a delay.
type Drift = Ppm where -1_000_000 <= it <= 1_000_000  // From a stopped clock to double speed.
type Percent = Int where 0 <= it <= 100

const max_trim_ms = 1000
pub const max_trim_micros = 1000 * max_trim_ms
pub type Trim = Millis where -max_trim_ms <= it <= max_trim_ms

// How a simulated module differs from a perfect one. Only the module's own process acts on this.
// The checks have to find it out from what the module reports.
pub data Hardware {
  offset_ms: Offset = 0,      // what its clock reads when the show begins
  drift_ppm: Drift = 0,       // how fast its clock runs, or if negative, how slow
  jitter_ms: Lag = 0,         // the most that it's early or late in timing a pulse
  delay_ms: Lag = 0,          // how long it takes to fire
  loss_percent: Percent = 0,  // the chance that it misses a pulse
  deaf_from_s: Time? = none,  // when in the show it stops hearing pulses
  trim_ms: Trim? = none,      // how much earlier it aims each cue, or if negative, later
}

pub Hardware is csv.Csv
pub Hardware is cli.Cli

// The field is optional only so that its cell may be empty.
pub fn Hardware.trim(self) -> Trim { @trim_ms else 0 }

pub data Module { name: Text, hardware: Hardware = Hardware {} }

// `owner` is a position in the show's modules.
pub data Cue { name: Text, owner: Size, time: ShowTime }

// Modules and cues are in the order of their files, and are known elsewhere by their positions.
pub data Show { modules: List<Module>, cues: List<Cue> }
  where cues.all(cue => cue.owner < modules.size)

// The report tells cues apart by name, so no two may share both their module's name and their own.
pub spec fn Show.has_distinct_cues(self) -> Bool {
  every a, one in @cues {
    every b, other in @cues {
      a == b or one.name != other.name or @modules[one.owner].name != @modules[other.owner].name
    }
  }
}

// A file that's valid CSV, but doesn't describe a show.
pub data Mistake { message: Text }

pub Mistake is Shown {
  fn text(self) -> Text { @message }
}

data ModuleRow is csv.Csv { module: Name }
data CueRow is csv.Csv { cue: Name, module: Name, time_s: Time }

fn open(text: Str) -> csv.Reader {
  var reader = csv.named_reader(text, ',')
  reader.rename_columns(name => name.trim().lower_ascii())
  reader
}

// Reads a field file, which has a row for each module.
pub fn parse_field(text: Str) -> List<Module> {
  claim if succeeds {
    every a, one in result {
      every b, other in result { a == b or one.name != other.name }
    }
  }

  // No row is skipped. The other two calls read the header and find the end.
  claim if succeeds { csv.Reader.next.calls.size == result.size + 2 }

  var reader = open(text), modules = List<Module>(), names = Set<Text>()
  optional_columns = csv.column_names<Hardware>()

  // If a misspelled column were ignored, its modules would pass as perfect ones.
  for column in reader.names {
    if column != "module" and not optional_columns.has(column) {
      fail Mistake { message: "there's no such column as \"{column}\"" }
    }
  }

  allow_missing: List<Str> = optional_columns.map(column => column[..])
  options = csv.RecordOptions { allow_missing, trim_cells: true }
  while reader.next() {
    invariant csv.Reader.next.calls.size == modules.size + 1
    invariant every module in modules { names.has(module.name) }

    name = reader.decode<ModuleRow>(options).module
    if names.has(name) {
      fail Mistake { message: "line {reader.line}: module {name} is listed twice" }
    }

    names.add(name)
    modules.push(Module { name, hardware: reader.decode<Hardware>(options) })
  }

  modules
}

// Returns a field file's text with a trim for each of its modules. All else stays as it was
// written.
pub fn with_trims(text: Str, trims: [Trim]) -> Text {
  var reader = open(text), changes = List<csv.Change>()
  column = reader.names.find("trim_ms") else reader.names.size
  if column == reader.names.size { changes.push(:set(reader.row_number, column, "trim_ms")) }

  var module = 0
  while reader.next() {
    changes.push(:set(reader.row_number, column, trims[module].text()))
    module += 1
  }

  csv.with_changes(text, csv.Writer.for_programs(','), changes)
}

// A quoted cell runs on to the next quote, so two stray ones make a cell of all that's between.
fn may_hold_a_row(cell: Str) -> Bool { cell.has(',') and (cell.has('\n') or cell.has('\r')) }

// Fails at the first row that has such a cell.
fn refuse_joined_rows(text: Str) {
  var reader = csv.reader(text, ',')
  loop {
    has_row = reader.next() catch _ { return }  // Reading the cues will refuse it.
    if not has_row { return }
    if reader.row.any(cell => may_hold_a_row(cell)) {
      fail Mistake {
        message: "line {reader.line}: a cell has both a line break and a comma, "
          + "so a stray quote may have joined rows",
      }
    }
  }
}

fn read_cues(text: Str, modules: [Module]) -> List<Cue> {
  // No row is skipped. The other two calls read the header and find the end.
  claim if succeeds { csv.Reader.next.calls.size == result.size + 2 }

  var positions = Map<Text, Size>()
  for position, module in modules {
    invariant every name, at in positions { modules.get(at)?.name == name }

    positions[module.name] = position
  }

  var reader = open(text), cues = List<Cue>(), seen = Set<(Size, Text)>()
  while reader.next() {
    invariant csv.Reader.next.calls.size == cues.size + 1
    invariant every cue in cues {
      modules.get(cue.owner) is some(module)
        and positions.get(module.name) == cue.owner
        and seen.has((cue.owner, cue.name))
    }

    row = reader.decode<CueRow>(csv.RecordOptions { trim_cells: true })
    owner = positions.get(row.module)
      else fail Mistake { message: "line {reader.line}: module {row.module} isn't in the field" }
    if seen.has((owner, row.cue)) {
      fail Mistake { message: "line {reader.line}: module {row.module} already has cue {row.cue}" }
    }

    seen.add((owner, row.cue))
    cues.push(Cue { name: row.cue, owner, time: row.time_s.units })
  }

  cues
}

// Reads a script, which has a row for each cue, for a field that has these modules.
pub fn parse_script(text: Str, take modules: List<Module>) -> Show {
  claim if succeeds {
    result.modules == modules and not result.cues.is_empty() and result.has_distinct_cues()
  }

  claim if succeeds {
    any read_cues(script, _) returned cues { script == text and result.cues == cues }
  }

  // This takes a pass of its own, since joined rows are reported ahead of any other mistake. It
  // also has to see the header and rows of the wrong length, which `read_cues` never gets.
  refuse_joined_rows(text)
  cues = read_cues(text, modules)
  if cues.is_empty() { fail Mistake { message: "the script has no cues" } }
  Show { modules, cues }
}
