// Helpers that read what the commands print.
import ../units { Millis }

// Returns each row of a section of the report, with single spaces between its words.
pub fn rows_of(output: Str, title: Str) -> List<Text> {
  (_, some(rest)) = output.cut_text("\n{title}:\n") else return []
  rest.cut_text("\n\n").0.lines()[1..].map(row => row.words().list().join(" "))
}

// Returns the first two words of each row in a section of the report.
pub fn listed(output: Str, title: Str) -> List<Text> {
  (_, some(rest)) = output.cut_text("\n{title}:\n") else return []
  rest.cut_text("\n\n").0.lines()[1..].map(row => row.words().list()[..2].join(" "))
}

pub fn micros_of(millis: Str) -> Int { Millis.read(millis)?.units else panic("it's a number") }

pub fn is_pass(result: Str) -> Bool { result == "trimmed" or result == "within tolerance" }
