// Reads each row of a log by itself.
import time
import ../analysis/docs { Doc, Version }
import ./sheet { Line, Sheet }

pub type Event = search(text: Text, version: Version, results: List<Doc>) | click(Doc) | back

pub data Row { line: Int, visitor: Text, at: Moment, event: Event }

// `reason` goes on from "Line 13".
pub data BadRow { line: Int, visitor: Text, reason: Text }

pub data Rows { readable: List<Row> = [], unreadable: List<BadRow> = [] }

type Flaw { reason: Text }

pub fn rows_in(sheet: Sheet) -> Rows {
  claim result.readable.size + result.unreadable.size == sheet.lines.size

  known = Set.of(sheet.lines.filter_map(line => {
    if sheet.is_whole(line) { Text(sheet.cell(line, "visitor")) } else { none }
  }))

  var rows = Rows {}, seen = Map<Text, Doc>()
  for line in sheet.lines {
    row = row_in(line, sheet, edit seen) catch flaw {
      visitor = visitor_of(line, sheet, known)
      rows.unreadable.push(BadRow { line: line.number, visitor, reason: flaw.reason })
      continue
    }

    rows.readable.push(row)
  }

  rows
}

fn row_in(line: Line, sheet: Sheet, edit seen: Map<Text, Doc>) -> Row {
  if not sheet.is_whole(line) { fail Flaw { reason: sheet.miscount(line) } }
  visitor = sheet.cell(line, "visitor")
  if visitor.is_blank() { fail Flaw { reason: "has no visitor" } }
  written = sheet.cell(line, "time").trim()
  at = time.parse(written) else fail Flaw { reason: "has an unreadable time, “{written}”" }
  Row { line: line.number, visitor, at, event: event_in(line, sheet, edit seen) }
}

fn event_in(line: Line, sheet: Sheet, edit seen: Map<Text, Doc>) -> Event {
  name = sheet.cell(line, "event").trim()
  match name.lower_ascii() {
    "search" => :search(
      text: sheet.cell(line, "query"),
      version: Version(sheet.cell(line, "version").trim()),
      results: sheet.cell(line, "results")
        .words()
        .list()
        .map(address => doc_at(address, edit seen)),
    )
    "click" => {
      address = sheet.cell(line, "page").trim()
      if address.is_empty() { fail Flaw { reason: "is a click with no page" } }
      :click(doc_at(address, edit seen))
    }
    "back" => :back
    else => fail Flaw { reason: "has an unknown event, “{name}”" }
  }
}

// A month has the same few addresses hundreds of thousands of times. In a browser they then share
// one text, which takes less room and is quicker to compare.
fn doc_at(address: Str, edit seen: Map<Text, Doc>) -> Doc {
  seen.get_or_insert(address, Doc(address))
}

// A stray or missing comma moves the cells after it. So if the visitor's column names nobody who
// has a whole row, the visitor is found by counting from the end.
fn visitor_of(line: Line, sheet: Sheet, known: Set<Text>) -> Text {
  from_start = sheet.cell(line, "visitor")
  if not from_start.is_blank() and known.has(from_start) { return from_start }
  column = sheet.columns.find("visitor") else panic("a log has that column")
  line.cells.get(column + line.cells.size - sheet.columns.size) else from_start
}
