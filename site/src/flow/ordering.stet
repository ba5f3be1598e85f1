// Puts each column's stops in an order that keeps related phrases together, so few ribbons cross.
import ./routes { Route, Stop, phrase_columns }

pub fn ordered_columns(routes: Map<Route, Int>) -> List<List<Stop>> {
  bands = bands_of(routes)
  var columns = List<List<Stop>>()
  for _ in 0..=phrase_columns { columns.push(next_column(routes, columns, bands)) }
  columns
}

// A stop goes where its busiest route comes from: into that band, and level with its last stop.
fn next_column(
  routes: Map<Route, Int>,
  earlier: [List<Stop>],
  bands: Map<Stop, Int>,
) -> List<Stop> {
  column = earlier.size
  through = routes.keys().group_by(route => route.stops[column])
  last_places = places_in(earlier.last() else [])
  through.keys().sorted_by(stop => {
    busiest = through[stop].max_by(route => routes[route]) else panic("a stop is on some route")
    came_from = if column == 0 { 0 } else { last_places[busiest.stops[column - 1]] }
    count = through[stop].sum(route => routes[route])
    (level_of(stop), bands[busiest.stops[0]], came_from, stop is :passing(_), -count)
  })
}

// Some stops gather attempts from every band, and go below the rest.
fn level_of(stop: Stop) -> Int {
  match stop {
    :other_phrases | :other_pages => 1
    :no_page(outcome) => 1 + Int(outcome)
    else => 0
  }
}

// Numbers the first stops from the top down. Those with the same opener share a band, and bands in
// which nobody found a page are lowest, beside the endings that have none.
fn bands_of(routes: Map<Route, Int>) -> Map<Stop, Int> {
  openers = openers_of(routes)
  var sizes = Map<Stop, Int>(), found = Map<Stop, Int>()
  for route, count in routes {
    opener = openers[route.stops[0]]
    sizes.get_or_insert(opener, 0) += count
    found.get_or_insert(opener, 0) += if route.outcome.is_success { count } else { 0 }
  }

  order = sizes.keys().sorted_by(opener => {
    phrase = if opener is :phrase(text) { text } else { "" }
    is_lost = found[opener] * 10 < sizes[opener]
    (opener is not :phrase(_), is_lost, -sizes[opener], phrase, opener is :other_phrases)
  })

  places = places_in(order)
  Map.of(openers.keys(), stop => (stop, places[openers[stop]]))
}

// Where each stop is in its column.
pub fn places_in(column: [Stop]) -> Map<Stop, Int> {
  var places = Map<Stop, Int>()
  for place, stop in column { places[stop] = place }
  places
}

// For each first stop, what most of the attempts that try its phrase began with.
fn openers_of(routes: Map<Route, Int>) -> Map<Stop, Stop> {
  var began_with = Map.of(routes.keys(), route => (route.stops[0], Map<Stop, Int>()))
  for route, count in routes {
    for stop in Set.of(route.stops.filter(stop => stop is :phrase(_))) {
      if edit began_with.get(stop) is some(counts) {
        counts.get_or_insert(route.stops[0], 0) += count
      }
    }
  }

  Map.of(began_with.keys(), stop => {
    counts = began_with[stop]
    (stop, counts.keys().max_by(opener => counts[opener]) else stop)
  })
}
