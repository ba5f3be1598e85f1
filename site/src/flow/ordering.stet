// Puts each column's stops in an order that keeps related phrases together, so few ribbons cross.
import ./routes { Route, Stop, phrase_columns }

pub fn ordered_columns(routes: Map<Route, Int>) -> List<List<Stop>> {
  bands = bands_of(routes)
  var columns = List<List<Stop>>()
  for _ in 0..=phrase_columns { columns.push(next_column(routes, columns, bands)) }
  columns
}

// A stop goes where its busiest route comes from: into that band, and level with its last stop.
fn next_column(
  routes: Map<Route, Int>,
  earlier: [List<Stop>],
  bands: Map<Stop, Int>,
) -> List<Stop> {
  column = earlier.size
  through = routes.keys().group_by(route => route.stops[column])
  through.keys().sorted_by(stop => {
    busiest = through[stop].max_by(route => routes[route]) else panic("a stop is on some route")
    came_from = earlier.last()?.find(busiest.stops[max(0, column - 1)]) else 0
    count = through[stop].sum(route => routes[route])
    (level_of(stop), bands[busiest.stops[0]], came_from, stop is :passing(_), -count)
  })
}

// Some stops gather attempts from every band, and go below the rest.
fn level_of(stop: Stop) -> Int {
  match stop {
    :other_phrases | :other_pages => 1
    :no_page(outcome) => 1 + Int(outcome)
    else => 0
  }
}

// Numbers the first stops from the top down. Those with the same opener share a band, and bands in
// which nobody found a page are lowest, beside the endings that have none.
fn bands_of(routes: Map<Route, Int>) -> Map<Stop, Int> {
  openers = Map.of(routes.keys(), route => (route.stops[0], opener_of(route.stops[0], routes)))
  var sizes = Map<Stop, Int>(), found = Map<Stop, Int>()
  for route, count in routes {
    opener = openers[route.stops[0]]
    sizes.get_or_insert(opener, 0) += count
    found.get_or_insert(opener, 0) += if route.outcome.is_success { count } else { 0 }
  }

  order = sizes.keys().sorted_by(opener => {
    phrase = if opener is :phrase(text) { text } else { "" }
    is_lost = found[opener] * 10 < sizes[opener]
    (opener is not :phrase(_), is_lost, -sizes[opener], phrase, opener is :other_phrases)
  })

  Map.of(openers.keys(), stop => (stop, order.find(openers[stop]) else panic("it has a size")))
}

// What most of the attempts that try a phrase began with.
fn opener_of(stop: Stop, routes: Map<Route, Int>) -> Stop {
  if stop is not :phrase(_) { return stop }
  var counts = Map<Stop, Int>()
  for route, count in routes {
    if route.stops.has(stop) { counts.get_or_insert(route.stops[0], 0) += count }
  }

  counts.keys().max_by(opener => counts[opener]) else panic("a stop is on some route")
}
