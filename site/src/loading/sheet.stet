// Reads a CSV file with a header, as a spreadsheet saves it.
import csv

// Why the files can't be loaded, in a sentence for the reader.
pub data Refusal { reason: Text }

// `number` is the line of the file that the row starts on, counting from 1.
pub data Line { number: Int, cells: List<Text> }

// Blank lines are left out. The others may have any number of cells.
pub data Sheet { columns: List<Text>, lines: List<Line> }

// `file` is what a refusal calls it, such as "The log".
pub fn read_sheet(text: Str, file: Str, needed: [Str]) -> Sheet {
  var lines = lines_in(text) catch e {
    fail Refusal { reason: "{file} isn't readable CSV: on line {e.line}, {e.kind.message()}." }
  }

  header = if lines.is_empty() { [] } else { lines.remove(0).cells }
  columns = header.map(name => name.trim().lower_ascii())
  if needed.first_where(name => not columns.has(name)) is some(name) {
    fail Refusal { reason: "{file} has no “{name}” column." }
  }

  Sheet { columns, lines }
}

fn lines_in(text: Str) -> List<Line> {
  separator = separator_of(text)
  repaired = csv.repair(text, separator)
  var reader = csv.reader(repaired, separator), lines = List<Line>()
  while reader.next() {
    // A spreadsheet saves a blank line as a row of empty cells.
    if reader.row.all(cell => cell.is_blank()) { continue }
    lines.push(Line { number: reader.line, cells: reader.row })
  }

  lines
}

// In some countries a spreadsheet writes semicolons. Only the header can be trusted to show that.
fn separator_of(text: Str) -> csv.Separator {
  for line in text.trim_prefix("\u{feff}").split('\n') {
    if not line.is_blank() { return csv.guess_separator(line) }
  }

  ','
}

pub fn Sheet.is_whole(self, line: Line) -> Bool { line.cells.size == @columns.size }

// Says what's wrong with a line that isn't whole.
pub fn Sheet.miscount(self, line: Line) -> Text {
  "has {line.cells.size.with_noun("cell", "cells")}, and the header has {@columns.size}"
}

// It's blank if the sheet or the line has no such column.
pub fn Sheet.cell(self, line: Line, column: Str) -> Str {
  at = @columns.find(column) else return ""
  if at < line.cells.size { line.cells[at] } else { "" }
}
