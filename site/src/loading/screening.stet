// Decides which of a log's rows are used. Half a visit would mislead, so one bad row takes all of
// its visitor's with it.
import ./rows { BadRow, Row, Rows }

// `bad` is in the order of the file.
pub data Screened { used: List<Row>, left_out: Int, bad: List<BadRow> }

// Rows count in order of time, and in the file's order on a tie.
spec fn is_before(row: Row, other: Row) -> Bool {
  row.at < other.at or (row.at == other.at and row.line < other.line)
}

spec fn lacks_search(row: Row, rows: [Row]) -> Bool {
  row.event is :click(_) and every other in rows {
    not (other.visitor == row.visitor and other.event is :search(..) and is_before(other, row))
  }
}

pub spec fn has_bad_row(visitor: Text, rows: Rows) -> Bool {
  (any bad in rows.unreadable { bad.visitor == visitor })
    or any row in rows.readable { row.visitor == visitor and lacks_search(row, rows.readable) }
}

pub fn screen(rows: Rows) -> Screened {
  // Every row is used once, or counted as left out.
  claim result.used.size + result.left_out == rows.readable.size + rows.unreadable.size
  claim result.used == rows.readable.filter(row => not has_bad_row(row.visitor, rows))

  // No visitor is used in part.
  claim every used in result.used {
    (every row in rows.readable { row.visitor != used.visitor or result.used.has(row) })
      and every bad in rows.unreadable { bad.visitor != used.visitor }
  }

  orphans = clicks_with_no_search(rows.readable).map(row => {
    BadRow { line: row.line, visitor: row.visitor, reason: "is a click with no earlier search" }
  })

  bad = rows.unreadable + orphans
  spoiled = Set.of(bad.map(row => row.visitor))
  prove every row in rows.readable { spoiled.has(row.visitor) == has_bad_row(row.visitor, rows) }
  proof filter_same(
    rows.readable,
    row => not spoiled.has(row.visitor),
    row => not has_bad_row(row.visitor, rows),
  )
  Screened {
    used: rows.readable.filter(row => not spoiled.has(row.visitor)),
    left_out: rows.unreadable.size + rows.readable.count(row => spoiled.has(row.visitor)),
    bad: bad.sorted_by(row => row.line),
  }
}

fn clicks_with_no_search(rows: [Row]) -> List<Row> {
  claim every row: Row {
    result.has(row) == (rows.has(row) and lacks_search(row, rows))
  }

  var firsts = Map<Text, (Moment, Int)>()
  for row in rows {
    if row.event is not :search(..) { continue }
    if firsts.get(row.visitor) is some(first) and first <= (row.at, row.line) { continue }
    firsts[row.visitor] = (row.at, row.line)
  }

  rows.filter(row => {
    row.event is :click(_)
      and (firsts.get(row.visitor) is not some(first) or first >= (row.at, row.line))
  })
}
