// Helpers that read what the commands print.
import ../units { Millis }

// Leaves single spaces between a row's words, so that its columns' widths don't matter.
fn squeezed(row: Str) -> Text { row.words().list().join(" ") }

// Returns the module's row in the table that `check` or `trim` begins with, squeezed.
pub fn module_row(output: Str, module: Size) -> Text { squeezed(output.lines()[1 + module]) }

// Returns each row of a section of `check`'s report, squeezed.
pub fn rows_of(output: Str, title: Str) -> List<Text> {
  (_, some(rest)) = output.cut_text("\n{title}:\n") else return []
  rest.cut_text("\n\n").0.lines()[1..].map(row => squeezed(row))
}

// Returns just the module and the cue from each of those rows.
pub fn listed(output: Str, title: Str) -> List<Text> {
  rows_of(output, title).map(row => row.words().list()[..2].join(" "))
}

// Returns the module's trim in microseconds, and its result, from `trim`'s table.
pub fn advice_in(output: Str, module: Size) -> (Int, Text) {
  row = module_row(output, module)
  words = row.words().list()
  (micros_of(words[1]), words[4..].join(" "))
}

pub fn micros_of(millis: Str) -> Int { Millis.read(millis)?.units else panic("it's a number") }

pub fn is_pass(result: Str) -> Bool { result == "trimmed" or result == "within tolerance" }
