import ./csv_helpers { five_pages, header, rewording, three_rewordings }

fn read(log: Str) -> LoadedLog { read_log(log, five_pages) }

fn stays(log: Str) -> List<Duration?> {
  read(log).searches.flat_map(search => search.clicks.map(click => click.back_after))
}

test "a search has its query, version and results, and the clicks that follow it" {
  log = read(header + rewording(" Ann A"))
  at = time.parse("2027-01-04T09:00:00Z") else panic("that's a time")
  expect log.visitors == [" Ann A"]
  expect log.searches == [
    Search { visitor: 0, at, version: "2.10", text: "rollback" },
    Search {
      visitor: 0,
      at: at + 10s,
      version: "2.10",
      text: "revert",
      results: ["/undo"],
      clicks: [Click { doc: "/undo", back_after: none }],
    },
  ]
}

test "a stay ends at the visitor's next row of any kind, and at nobody else's" {
  next = each("back,,,,", "search,keys,,,", "click,,,/keys,")
  log = three_rewordings() + "bob,2027-01-04T10:00:21.25+01:00,{next}"
  expect stays(log)[..2] == [none, some(9250ms)]
  expect stays(log).last() == some(none)
}

test "the dates and versions are those of the rows that were used, with dates in UTC" {
  log = read(
    three_rewordings()
      + "ann,2027-01-04T00:30:00+01:00,search,,,,\n"
      + "bob,2027-01-31T09:00:00Z,search,git,,,2.9\n"
      + "bob,2027-02-01T09:00:00Z,back,,,,\n"
      + "dee,2027-03-01T09:00:00Z,search,git,,,3.0\n"
      + "dee,2027-03-01T09:00:00Z,hover,,,,\n"
  )
  expect "{log.first_day} {log.last_day}" == "2027-01-03 2027-02-01"
  expect log.versions.map(it => it.label()) == ["2.9", "2.10", "No version"]
}

test "a log with no search left is refused" {
  expect read(header) fails Refusal { reason: "The log has no searches." }
  expect read(header + "ann,2027-01-04T09:00:00Z,back,,,,") fails Refusal { .. }
  expect read(header + rewording("ann", click_at: "9am")) fails Refusal {
    reason: "No search is left once the visitors with bad rows are left out. Line 4 has an unreadable time, “9am”.",
  }
}

test "a log is refused without any one of its columns but the version" {
  column = each("visitor", "time", "event", "query", "results", "page")
  log = header.replace(column, "other") + rewording("ann")
  _ = read(log) catch refusal {
    expect refusal.reason == "The log has no “{column}” column."
    return
  }

  expect false
}

// Few visitors and times, so that rows often tie and often belong together.
type Name = ann | bob | cy
type Second = Int where 0 <= it <= 5
type Kind = search | other_search | click | back | bad_time
data Drawn { visitor: Name, second: Second, kind: Kind }
type Drawings = List<Drawn> where it.size <= 14

// Each query and page is named after its row's position.
fn file_of(rows: [Drawn]) -> Text {
  var text = "version,page,results,query,event,time,visitor\n"
  for i, row in rows {
    at = if row.kind == :bad_time { "soon" } else { "2027-01-04T09:00:0{row.second}Z" }
    event = if row.kind is :click | :back { row.kind.name } else { "search" }
    text.add("2.9,/{i},/a /b,q{i},{event},{at},{row.visitor.name}\n")
  }

  text
}

// One visitor's searches as the ticket words it, or none if they have a bad row.
fn plain_visit(rows: [Drawn], visitor: Name) -> List<Text>? {
  var own = List<(Int, Int)>(), visit = List<Text>()
  for second in 0..=5 {
    for i, row in rows {
      if row.visitor == visitor and row.second == second { own.push((i, second)) }
    }
  }

  for at, (i, second) in own {
    match rows[i].kind {
      :bad_time => return none
      :search | :other_search => visit.push("{visitor.name} q{i}")
      :click => {
        if visit.is_empty() { return none }
        stay = if at + 1 < own.size { "{own[at + 1].1 - second}" } else { "stayed" }
        visit[visit.size - 1].add(" /{i} {stay}")
      }
      :back => {}
    }
  }

  visit
}

fn described(search: Search, log: LoadedLog) -> Text {
  clicks = search.clicks.map(click => {
    " {Str(click.doc)} {click.back_after.map(stay => "{stay.seconds()}") else "stayed"}"
  })

  "{log.visitors[search.visitor]} {search.text}{clicks.join("")}"
}

test "any log is read as a plain model reads it" (rows: Drawings) {
  expected = Name.all.flat_map(name => plain_visit(rows, name) else [])
  log = read(file_of(rows)) catch _ {
    expect expected.is_empty()
    return
  }

  expect log.searches.map(search => described(search, log)) == expected
  expect log.used == rows.count(row => plain_visit(rows, row.visitor) is not none)
  expect log.used + log.left_out == rows.size
}
