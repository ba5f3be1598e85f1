// Works out where the flow diagram's bars and ribbons go. Heights are in pixels, and positions
// across are in percent.
import ./ordering { ordered_columns, places_in }
import ./routes { Route, Stop }

pub const column_lefts = [0.0, 28.0, 55.0, 80.0]
pub const bar_width = 0.7

// All the ribbons together are this thick, unless that makes one attempt too thick.
const full_thickness = 270.0
const thickest_attempt = 14.0

const label_height = 22.0
const least_gap = 3.0
const most_gap = 48.0

// A short column is centered, unless that would put it screens below the top of a long one.
const most_margin = 400.0

// A small diagram gets this much more height than its bars need, so that its ribbons can part.
const spare_height = 110.0

pub data Bar { column: Int, stop: Stop, count: Int, top: F64, height: F64 }

// It has a top for each column.
pub data Ribbon { route: Route, count: Int, tops: List<F64>, thickness: F64 }

pub data Diagram { bars: List<Bar>, ribbons: List<Ribbon>, height: F64 }

pub fn diagram_of(routes: Map<Route, Int>) -> Diagram {
  total = routes.values().sum()
  if total == 0 { return Diagram { bars: [], ribbons: [], height: 0.0 } }

  scale = min(thickest_attempt, full_thickness / F64(total))
  columns = ordered_columns(routes)
  var stacks =
    List.filled_by(columns.size, column => bars_of(column, columns[column], routes, scale))
  var height = scale * F64(total) + spare_height
  for stack in stacks {
    height = max(height, stack.sum(bar => bar.room() + least_gap))
  }

  for edit stack in stacks { spread_out(edit stack, height) }

  var ribbons = routes.map((route, count) => {
    Ribbon { route, count, tops: [], thickness: scale * F64(count) }
  })

  places = columns.map(places_in)
  paths = ribbons.map(it => List.filled_by(places.size, i => places[i][it.route.stops[i]]))
  for column, stack in stacks { thread_through(edit ribbons, paths, stack, column) }
  bars = stacks.flatten().filter(bar => bar.stop is not :passing(_))
  Diagram { bars, ribbons, height }
}

fn bars_of(column: Int, stops: [Stop], routes: Map<Route, Int>, scale: F64) -> List<Bar> {
  var counts = Map<Stop, Int>()
  for route, count in routes { counts.get_or_insert(route.stops[column], 0) += count }
  stops.map(stop => {
    count = counts[stop]
    Bar { column, stop, count, top: 0.0, height: scale * F64(count) }
  })
}

// A thin bar still needs room for its label. A lane has none.
pub fn Bar.room(self) -> F64 {
  if @stop is :passing(_) { @height } else { max(@height, label_height) }
}

fn spread_out(edit stack: [Bar], height: F64) {
  spare = height - stack.sum(bar => bar.room())
  gap = min(most_gap, spare / F64(max(1, stack.size)))
  var top = min(most_margin, (spare - gap * F64(stack.size - 1)) / 2.0)
  for edit bar in stack {
    bar.top = top + (bar.room() - bar.height) / 2.0
    top += bar.room() + gap
  }
}

// Inside a bar, ribbons are in the order of where they come from and then of where they go.
// A ribbon's path is the place of its stop in each column.
fn thread_through(edit ribbons: [Ribbon], paths: [List<Int>], stack: [Bar], column: Int) {
  var next_tops = stack.map(bar => bar.top)
  order = List.filled_by(ribbons.size, i => i).sorted_by(i => {
    (paths[i][..column].reversed() + paths[i][column..], Int(ribbons[i].route.outcome))
  })

  for i in order {
    edit top = next_tops[paths[i][column]]
    ribbons[i].tops.push(top)
    top += ribbons[i].thickness
  }
}

// An SVG path, along the ribbon's upper edge and back along its lower.
pub fn Ribbon.outline(self) -> Text {
  var upper = List<(F64, F64)>()
  for column, top in @tops {
    upper.push((column_lefts[column], top))
    upper.push((column_lefts[column] + bar_width, top))
  }

  lower = upper.reversed().map(((x, y)) => (x, y + @thickness))
  "M{curve_through(upper)}L{curve_through(lower)}Z"
}

fn curve_through(points: [(F64, F64)]) -> Text {
  var path = point(points[0].0, points[0].1)
  for i in 1..points.size {
    ((from_x, from_y), (x, y)) = (points[i - 1], points[i])
    middle = (from_x + x) / 2.0
    path.add("C{point(middle, from_y)} {point(middle, y)} {point(x, y)}")
  }

  path
}

fn point(x: F64, y: F64) -> Text { "{x.to_fixed(2)},{y.to_fixed(2)}" }
