import ./csv_helpers { header, rewording, with_bad_rows }
import ./rows { rows_in }
import ./sheet { read_sheet }

fn screened(log: Str) -> Screened { screen(rows_in(read_sheet(log, "The log", ["visitor"]))) }

fn reasons(log: Str) -> List<Text> { screened(log).bad.map(row => "{row.line} {row.reason}") }

test "a bad row takes the rest of its visitor's with it" {
  rows = screened(with_bad_rows())
  expect rows.used.map(row => row.line) == [2, 3, 4, 5, 6, 7, 8, 9, 10]
  expect rows.left_out == 5
  expect reasons(with_bad_rows()) == [
    "13 has an unreadable time, “yesterday”",
    "14 has no visitor",
    "15 is a click with no earlier search",
  ]
}

test "each kind of bad row has its reason" {
  (row, reason) = each(
    ("ann,2027-01-04T09:01:00Z,back", "has 3 cells, and the header has 7"),
    ("ann,2027-01-04T09:01:00Z,search,a, b,,,2.10", "has 8 cells, and the header has 7"),
    ("ann,2027-01-04T09:01:00,back,,,,", "has an unreadable time, “2027-01-04T09:01:00”"),
    ("ann,2027-02-30T09:01:00Z,back,,,,", "has an unreadable time, “2027-02-30T09:01:00Z”"),
    ("ann,2027-01-04T09:01:00Z,hover,,,/keys,", "has an unknown event, “hover”"),
    ("ann,2027-01-04T09:01:00Z,click,,, ,", "is a click with no page"),
    ("ann,2027-01-04T08:59:59.999Z,click,,,/keys,", "is a click with no earlier search"),
  )
  log = header + rewording("ann") + rewording("bob") + row
  expect reasons(log) == ["8 {reason}"]
  expect screened(log).used.map(it => it.visitor) == ["bob", "bob", "bob"]
  expect screened(log).left_out == 4
}

test "a click at the moment of its search has to be after it in the file" {
  search = "ann,2027-01-04T09:00:00Z,search,,,,\n"
  click = "ann,2027-01-04T10:00:00+01:00,click,,,/keys,\n"
  expect reasons(header + search + click).is_empty()
  expect reasons(header + click + search) == ["2 is a click with no earlier search"]
}

test "a return with no stay to end isn't bad" {
  expect screened(header + "ann,2027-01-04T09:00:00Z, Back ,,,,").used.size == 1
}

test "a row's visitor is left out though a stray or missing comma has moved their name" {
  start = "time,event,query,results,page,visitor\n"
    + "2027-01-04T09:00:00Z,search,keys,,,ann\n"
    + "2027-01-04T09:00:00Z,search,keys,,,bob\n"
  log = start + each("2027-01-04T09:00:09Z,search,a, b,,,ann", "2027-01-04T09:00:09Z,back,ann")
  expect screened(log).used.map(it => it.visitor) == ["bob"]
}
