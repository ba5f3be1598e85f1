// Turns the reader's two files into the searches and docs that the analysis takes.
import time
import extra/text_order
import ../analysis/docs { Docs, Version, in_order }
import ../analysis/searches { Click, Search }
import ./pages { read_pages }
import ./rows { BadRow, Row, rows_in }
import ./screening { screen }
import ./sheet { Refusal, Sheet, read_sheet }

pub const needed_columns: List<Str> = ["visitor", "time", "event", "query", "results", "page"]

pub data LoadedLog {
  docs: Docs,
  searches: List<Search>,
  // A search's visitor is a position in this list.
  visitors: List<Text>,
  // Those that were searched.
  versions: List<Version>,
  // These are of the rows that were used, in UTC.
  first_day: time.Date,
  last_day: time.Date,
  used: Int,
  left_out: Int,
  bad: List<BadRow>,
}

pub fn read_log(log: Str, pages: Str) -> LoadedLog {
  sheet = read_sheet(log, "The log", needed_columns)
  log_of(sheet, read_pages(pages))
}

fn log_of(sheet: Sheet, take listed: Docs) -> LoadedLog {
  claim if succeeds { result.used + result.left_out == sheet.lines.size }

  screened = screen(rows_in(sheet))
  visitors = Set.of(screened.used.map(row => row.visitor))
    .keys()
    .sorted_by(name => (text_order.sort_key(name), name[..]))

  searches = searches_in(screened.used, visitors)
  if searches.is_empty() { fail Refusal { reason: why_empty(screened.bad) } }
  times = screened.used.map(row => row.at)
  LoadedLog {
    docs: listed,
    versions: in_order(searches.map(search => search.version)),
    searches,
    visitors,
    first_day: time.date(times.min() else panic("a search has a time")),
    last_day: time.date(times.max() else panic("a search has a time")),
    used: screened.used.size,
    left_out: screened.left_out,
    bad: screened.bad,
  }
}

fn why_empty(bad: [BadRow]) -> Text {
  first = bad.first() else return "The log has no searches."
  "No search is left once the visitors with bad rows are left out. Line {first.line} {first.reason}."
}

// Each click has an earlier search by its visitor, since the rows have been screened.
fn searches_in(rows: [Row], visitors: [Text]) -> List<Search> {
  // Each row that's a search is one search, and each that's a click is one click.
  claim result.size == rows.count(row => row.event is :search(..))
  claim result.sum(search => search.clicks.size) == rows.count(row => row.event is :click(_))

  var numbers = Map<Text, Int>()
  for number, name in visitors { numbers[name] = number }
  ordered = rows.sorted_by(row => (numbers[row.visitor], row.at, row.line))

  var searches = List<Search>()
  for i, row in ordered {
    invariant searches.size == ordered[..i].count(done => done.event is :search(..))
    invariant searches.sum(it => it.clicks.size)
      == ordered[..i].count(done => done.event is :click(_))

    match row.event {
      :search(text, version, results) => {
        searches.push(Search { visitor: numbers[row.visitor], at: row.at, version, text, results })
      }
      :click(doc) => {
        searches[searches.size - 1].clicks.push(Click { doc, back_after: stay_from(i, ordered) })
      }
      :back => {}
    }
  }

  searches
}

// A stay lasts until the visitor's next row of any kind.
fn stay_from(at: Int, ordered: [Row]) -> Duration? {
  next = try ordered.get(at + 1)
  if next.visitor == ordered[at].visitor { next.at - ordered[at].at } else { none }
}
