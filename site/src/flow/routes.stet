// Gathers attempts into the routes that the flow diagram draws.
import ../analysis/attempts { Attempt, Outcome }
import ../findings/votes { by_frequency }
import ../analysis/docs { Doc, Docs }

pub const phrase_columns = 3
const pages_named = 30

// A real log may have no phrase that's common, and a column should still name this many.
const phrases_named_in_long_tail = 15

pub type Stop =
  | phrase(Text)
  | other_phrases
  // The attempt has no more phrases. It goes by in a lane that follows its last one.
  | passing(after: Stop)
  | half_typed
  | page(Doc)
  | other_pages
  | no_page(Outcome)

// It has a stop for each column of phrases, and then one for how it ended.
pub data Route { stops: List<Stop>, outcome: Outcome }

pub fn Stop.label(self, docs: Docs) -> Text {
  match self {
    :phrase(phrase) => phrase
    :other_phrases => "Other phrases"
    :passing(_) => ""
    :half_typed => "Half a phrase"
    :page(doc) => docs.name(doc)
    :other_pages => "Other pages"
    :no_page(outcome) => outcome.label
  }
}

// The pages that the most attempts settled on. Picking a page leaves no other, so it's always one.
pub fn busiest_pages(attempts: [Attempt], docs: Docs) -> Set<Doc> {
  var counts = Map<Doc, Int>()
  for doc in attempts.filter_map(attempt => attempt.settled_on) { counts.increment(doc) }
  ranked = counts.keys().sorted_by(doc => (-counts[doc], docs.title_order(doc)))
  Set.of(ranked.first_items(pages_named))
}

// A column names a phrase if at least `least` attempts have it there, and always names `focus`.
// If that would leave most attempts unnamed, it names its commonest too. The last column names just
// `pages`.
pub fn routes_of(
  attempts: [Attempt],
  least: Int,
  focus: Text?,
  pages: Set<Doc>,
) -> Map<Route, Int> {
  // Every attempt is drawn once.
  claim result.values().sum() == attempts.size

  // As many end at each named page as settled there, and those who settled elsewhere are together.
  claim every doc: Doc {
    drawn(result, route => route.stops.last() == Stop.page(doc))
      == attempts.count(it => it.settled_on == doc and pages.has(doc))
  }

  claim drawn(result, route => route.stops.last() == Stop.other_pages)
    == attempts.count(it => it.settled_on is some(doc) and not pages.has(doc))

  // As many have each outcome's color as had it.
  claim every outcome: Outcome {
    drawn(result, route => route.outcome == outcome) == attempts.count(it => it.outcome == outcome)
  }

  named = List.filled_by(phrase_columns, column => named_phrases(attempts, column, least, focus))
  var routes = Map<Route, Int>()
  for i, attempt in attempts {
    invariant every doc: Doc {
      drawn(routes, route => route.stops.last() == Stop.page(doc))
        == attempts[..i].count(it => it.settled_on == doc and pages.has(doc))
    }

    invariant every outcome: Outcome {
      drawn(routes, route => route.outcome == outcome)
        == attempts[..i].count(it => it.outcome == outcome)
    }

    invariant drawn(routes, route => route.stops.last() == Stop.other_pages)
      == attempts[..i].count(it => it.settled_on is some(doc) and not pages.has(doc))

    routes.get_or_insert(route_of(attempt, named, pages), 0) += 1
  }

  routes
}

spec fn drawn(routes: Map<Route, Int>, fits: fn(Route) -> Bool) -> Int {
  routes.entry_list()
    .sum((MapEntry { key: route, value: count }) => if fits(route) { count } else { 0 })
}

// The last column has the last phrase, however many came before it.
fn phrase_at(attempt: Attempt, column: Int) -> Text? {
  if column >= attempt.phrases.size { return none }
  if column == phrase_columns - 1 { attempt.phrases.last() } else { attempt.phrases[column] }
}

fn named_phrases(attempts: [Attempt], column: Int, least: Int, focus: Text?) -> List<Text> {
  counted = by_frequency(attempts.filter_map(attempt => phrase_at(attempt, column)))
  var size = counted.count(((_, count)) => count >= least)
  is_long_tail = 2 * counted[size..].sum(((_, count)) => count) > attempts.size
  if is_long_tail { size = max(size, phrases_named_in_long_tail) }
  var named = counted.first_items(size).map(((phrase, _)) => phrase)
  if focus is some(phrase) { named.push_unique(phrase) }
  named
}

fn route_of(attempt: Attempt, named: [List<Text>], pages: Set<Doc>) -> Route {
  claim result.outcome == attempt.outcome
  claim every doc: Doc {
    (result.stops.last() == Stop.page(doc)) == (attempt.settled_on == doc and pages.has(doc))
  }

  claim (result.stops.last() == Stop.other_pages)
    == (attempt.settled_on is some(doc) and not pages.has(doc))

  var stops = List<Stop>(), lane = Stop.half_typed
  for column in 0..phrase_columns {
    if phrase_at(attempt, column) is some(phrase) {
      lane = if named[column].has(phrase) { :phrase(phrase) } else { :other_phrases }
      stops.push(lane)
    } else {
      stops.push(if column == 0 { :half_typed } else { :passing(lane) })
    }
  }

  stops.push(match attempt.settled_on {
    some(doc) => if pages.has(doc) { :page(doc) } else { :other_pages }
    none => :no_page(attempt.outcome)
  })

  Route { stops, outcome: attempt.outcome }
}
