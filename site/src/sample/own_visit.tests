type Move = type_word(is_known: Bool) | open(WherryDoc) | go_back

test "whatever the reader does, only the page that's still open has no return" (moves: List<Move>) {
  var visit = OwnVisit()
  for second, move in moves {
    now = Moment.epoch() + 1s * second
    match move {
      :type_word(is_known) => visit.search(if is_known { "deploy" } else { "zap" }, :v3_1, now)
      :open(doc) => visit.open(doc, now)
      :go_back => visit.go_back(now)
    }

    clicks = visit.searches.flat_map(search => search.clicks)
    unreturned = clicks.filter(click => click.back_after is none).map(click => click.doc)
    expect unreturned == if visit.reading is some(page) { [page.doc] } else { [] }
  }
}
