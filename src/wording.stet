// What the reports of `check` and `trim` have in common: their tables, signs and words for faults.
import unicode
import ./answers { Fault }

pub type Row = List<Text>

// Whether a problem's first two letters tell it apart from "clock didn't advance", which `check`
// may put in the same place.
pub spec fn is_other_problem(text: Str) -> Bool {
  text.size >= 2 and (text[0] != 'c' or text[1] != 'l')
}

pub fn fault_text(fault: Fault) -> Text {
  claim is_other_problem(result)

  match fault {
    :bad_reply => "gave a bad reply"
    :not_started(reason) => "couldn't be started ({reason})"
    :timed_out => "timed out"
    :exited(code) => "exited with code {code}"
    :killed(signal) => "was killed by signal {signal}"
    :stopped_by_terminal => "was stopped by the terminal"
  }
}

// Writes a number's sign either way, unless it has been rounded to zero.
pub fn signed(number: Str) -> Text {
  if number.to_float() == 0.0 { return number.trim_prefix("-") }
  if number.starts_with("-") { number } else { "+{number}" }
}

pub fn table_text(headings: Row, rows: [Row], alignments: [unicode.Align]) -> Text {
  all_rows: List<Row> = [headings] + rows
  unicode.format_table(all_rows, alignments)
}

// Whether a table was laid out from a line of headings and just these rows, and is in the text.
pub spec fn shows(text: Str, rows: [Row]) -> Bool {
  any unicode.format_table(cells, _) returned laid_out {
    cells.size > 0 and cells[1..] == rows and text.contains(laid_out)
  }
}
