// Reads each row of a log by itself.
import time
import ../analysis/docs { Doc, Version }
import ./sheet { Line, Sheet }

pub type Event = search(text: Text, version: Version, results: List<Doc>) | click(Doc) | back

pub data Row { line: Int, visitor: Text, at: Moment, event: Event }

// `reason` goes on from "Line 13".
pub data BadRow { line: Int, visitor: Text, reason: Text }

pub data Rows { readable: List<Row> = [], unreadable: List<BadRow> = [] }

type Flaw { reason: Text }

pub fn rows_in(sheet: Sheet) -> Rows {
  claim result.readable.size + result.unreadable.size == sheet.lines.size

  known = Set.of(sheet.lines.filter_map(line => {
    if sheet.is_whole(line) { Text(sheet.cell(line, "visitor")) } else { none }
  }))

  var rows = Rows {}
  for line in sheet.lines {
    row = row_in(line, sheet) catch flaw {
      visitor = visitor_of(line, sheet, known)
      rows.unreadable.push(BadRow { line: line.number, visitor, reason: flaw.reason })
      continue
    }

    rows.readable.push(row)
  }

  rows
}

fn row_in(line: Line, sheet: Sheet) -> Row {
  if not sheet.is_whole(line) { fail Flaw { reason: sheet.miscount(line) } }
  visitor = sheet.cell(line, "visitor")
  if visitor.is_blank() { fail Flaw { reason: "has no visitor" } }
  written = sheet.cell(line, "time").trim()
  at = time.parse(written) else fail Flaw { reason: "has an unreadable time, “{written}”" }
  Row { line: line.number, visitor, at, event: event_in(line, sheet) }
}

fn event_in(line: Line, sheet: Sheet) -> Event {
  name = sheet.cell(line, "event").trim()
  match name.lower_ascii() {
    "search" => :search(
      text: sheet.cell(line, "query"),
      version: Version(sheet.cell(line, "version").trim()),
      results: sheet.cell(line, "results").words().list().map(address => Doc(address)),
    )
    "click" => {
      address = sheet.cell(line, "page").trim()
      if address.is_empty() { fail Flaw { reason: "is a click with no page" } }
      :click(Doc(address))
    }
    "back" => :back
    else => fail Flaw { reason: "has an unknown event, “{name}”" }
  }
}

// A stray or missing comma moves the cells after it. So if the visitor's column names nobody who
// has a whole row, the visitor is found by counting from the end.
fn visitor_of(line: Line, sheet: Sheet, known: Set<Text>) -> Text {
  from_start = sheet.cell(line, "visitor")
  if not from_start.is_blank() and known.has(from_start) { return from_start }
  column = sheet.columns.find("visitor") else panic("a log has that column")
  line.cells.get(column + line.cells.size - sheet.columns.size) else from_start
}
