const two_modules: Str = "module\nnorth\nsouth\n"

// Returns the message with which the files are refused, or "" if they aren't.
fn refusal(field: Str, script: Str = "cue,module,time_s\n1,north,1\n") -> Text {
  _ = parse_script(script, parse_field(field)) catch e { return "{e}" }
  ""
}

test "a field's missing columns describe perfect hardware" {
  expect parse_field("Module, drift_ppm, deaf_from_s\nnorth, -12.5, 30\nsouth,0,\n") == [
    Module { name: "north", hardware: Hardware { drift_ppm: -12.5, deaf_from_s: 30 } },
    Module { name: "south" },
  ]
}

test "a script may be in any order, have other columns, and number each module's cues apart" {
  script = "effect,cue,module,time_s\r\n\"red, then gold\",1,south,2.000001\r\ncomet,1,north,0\r\n"
  expect parse_script(script, parse_field(two_modules)).cues
    == [Cue { name: "1", owner: 1, time: 2_000_001 }, Cue { name: "1", owner: 0, time: 0 }]
}

test "every row is read as it was written" (fitted: [Hardware; 3], script: [(u8, Time)]) {
  var field = "delay_ms,module,loss_percent,deaf_from_s,drift_ppm,trim_ms,offset_ms,jitter_ms\n"
  for n, one in fitted {
    deaf_from = one.deaf_from_s?.text() else ""
    field += "{one.delay_ms},m{n},{one.loss_percent},{deaf_from},"
    field += "{one.drift_ppm},{one.trim_ms?.text() else ""},{one.offset_ms},{one.jitter_ms}\n"
  }

  var text = "time_s,module,cue\n0,m0,first\n"
  var cues: List<Cue> = [Cue { name: "first", owner: 0, time: 0 }]
  for n, (owner, time) in script {
    text += "{time},m{owner % 3},q{n}\n"
    cues.push(Cue { name: "q{n}", owner: owner % 3, time: time.units })
  }

  modules = List.filled_by(3, n => Module { name: "m{n}", hardware: fitted[n] })
  expect parse_script(text, parse_field(field)) == Show { modules, cues }
}

test "a field with a mistake is refused" {
  expect refusal("module,drift_pmm\nnorth,5\n") == "there's no such column as \"drift_pmm\""
  expect refusal("module\nnorth\nnorth\n") == "line 3: module north is listed twice"
  expect refusal("module,loss_percent\nnorth,101\n").contains("loss_percent")
  expect refusal("module,jitter_ms\nnorth,-1\n").contains("jitter_ms")
  expect refusal("module,drift_ppm\nnorth,\n").contains("drift_ppm")
  expect refusal("module,drift_ppm\n ,1\n").contains("module")
}

test "a trim is up to 1000 ms either way, and is 0 if it's missing or empty" {
  field = "module,trim_ms\na,1000\nb,-1000\nc,+0.001\nd,\ne, \n"
  expect parse_field(field).map(module => module.hardware.trim().units)
    == [1_000_000, -1_000_000, 1, 0, 0]
  expect parse_field(two_modules).all(module => module.hardware.trim() == 0)
}

test "any other trim is refused" {
  trim = each("1000.001", "-1000.001", "0.0001", "5ms", "-", "NaN", "none", "null")
  expect refusal("module,trim_ms\nnorth,{trim}\n").contains("trim_ms")
}

test "a script with a mistake is refused" {
  header = "cue,module,time_s\n"
  expect refusal(two_modules, each("", "cue,module,time_s\n")) == "the script has no cues"
  expect refusal(two_modules, "{header}1,west,1\n") == "line 2: module west isn't in the field"
  expect refusal(two_modules, "{header}1,north,1\n1,north,2\n")
    == "line 3: module north already has cue 1"
}

type Position = Int where 0 <= it <= 3

// Returns a row of a script that has a column of notes at this position.
fn with_note(cells: [Text], position: Position, note: Text) -> List<Text> {
  var row = copy cells
  row.insert(position, note)
  row
}

test "wherever ditto marks are typed, a script that's accepted has a cue for each line" (
  dittos: [(Position, Position?); 3],
  notes: Position,
  line_ending: csv.LineEnding,
) {
  var rows = List.filled_by(4, n => with_note(["{n}", "north", "{n}"], notes, "comet"))
  for (row, column) in dittos[..each(0..=3)] { rows[row][column else notes] = "\"" }

  var script = with_note(["cue", "module", "time_s"], notes, "effect").join(",")
  for row in rows { script += "{line_ending.text()}{row.join(",")}" }
  planned = parse_script(script, parse_field(two_modules)) catch _ { return }
  expect planned.cues.size == rows.size
}

table Piece | text: Str {
  word      | "red"
  comma     | ","
  quote     | "\""
  lf        | "\n"
  crlf      | "\r\n"
  cr        | "\r"
}

test "a script is refused just if a cell has a line break and a comma, at the first such row" (
  notes: [[Piece; 2]; 4],
  position: Position,
  line_ending: csv.LineEnding,
) {
  var writer = csv.Writer.for_programs(',', line_ending), script = "", expected = ""
  for n, pieces in notes {
    is_joined = pieces.has(:comma) and pieces.any(piece => piece is :lf | :crlf | :cr)
    if is_joined and expected.is_empty() { expected = joined_at(script.count("\n") + 1) }

    cells: List<Text> = if n == 0 { ["cue", "module", "time_s"] } else { ["{n}", "north", "{n}"] }
    writer.write_row(with_note(cells, position, "{pieces[0].text}{pieces[1].text}"))
    script += writer.take_text()
  }

  expect refusal(two_modules, script) == expected
}

fn joined_at(line: Int) -> Text {
  "line {line}: a cell has both a line break and a comma, so a stray quote may have joined rows"
}

test "joined rows are named, whatever else they or the other rows get wrong" {
  (rows, line) = each(
    ("1,north,\",x\n2,north,\",x\n", 2),                // The time isn't a number.
    ("1,north,1,\"\n2,\",2,x\n", 2),                    // There are too many cells.
    ("1,north,1,\"\n2,north,2,\"\n3,north,3,\"\n", 2),  // The last quote isn't closed.
    ("1,west,1,x\n\n2,north,2,\"\n3,north,3,\"\n", 4),  // There's no such module.
  )
  expect refusal(two_modules, "{each("", "\u{feff}")}cue,module,time_s,effect\n{rows}")
    == joined_at(line)
}

test "a cue's time is never guessed or rounded" {
  time = each("", "-1", "1:30", "0.0000001", "1000000001", "NaN")
  expect refusal(two_modules, "cue,module,time_s\n1,north,{time}\n").contains("time_s")
}

test "damaged files are read or refused, and never cause a panic" (at: u8, byte: u8?) {
  var bytes = copy "module,drift_ppm\nnorth,5.5\n|cue,module,time_s\n\"1\",north,1.5\n".bytes
  index = Int(at) % bytes.size
  if byte is some(new) { bytes[index] = new } else { bytes.truncate(index) }
  text = bytes.utf8_lossy()
  (field, script) = text.cut('|')
  _ = refusal(field, script else "")
}

test "trims are added as the last column, and the other cells stay as they were" {
  field = "Module , delay_ms\n\"barge, \"\"left\"\"\",14\n\"two\nlines\", 2.50\n=north,0"
  expect with_trims(field, [13.889, -5, 0])
    == "Module , delay_ms,trim_ms\n"
      + "\"barge, \"\"left\"\"\",14,13.889\n\"two\nlines\", 2.50,-5.000\n=north,0,0.000"
}

test "a column of trims is filled in where it is, however it's spelled" {
  expect with_trims(" Trim_MS,module\n,north\n7,south\n ,east\n", [0, -1000, 1])
    == " Trim_MS,module\n0.000,north\n-1000.000,south\n1.000,east\n"
}

test "a spreadsheet's byte-order mark, line endings and blank lines are kept" {
  expect with_trims("\u{feff}\r\nmodule\r\n\r\nnorth\r\n\r\n", [1])
    == "\u{feff}\r\nmodule,trim_ms\r\n\r\nnorth,1.000\r\n\r\n"
}

test "a field with new trims reads back with those, and is otherwise the same" (
  modules: [(Text, Trim?, Trim)],
  has_column: Bool,
  line_ending: csv.LineEnding,
) {
  var writer = csv.Writer.for_programs(',', line_ending)
  width = if has_column { 3 } else { 2 }
  header: List<Text> = ["module", "delay_ms", "trim_ms"]
  writer.write_row(header[..width])
  for n, (name, old_trim, _) in modules {
    cells: List<Text> = ["{name}#{n}", "{n}", old_trim?.text() else ""]
    writer.write_row(cells[..width])
  }

  field = writer.take_text()
  var expected = parse_field(field)
  for n, (_, _, trim) in modules { expected[n].hardware.trim_ms = trim }
  expect parse_field(with_trims(field, modules.map(module => module.2))) == expected
}
