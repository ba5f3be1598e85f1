// The flow of rewordings. Its ribbons are one SVG, and its stops are laid over that.
import ../dashboard
import ../flow/layout { Bar, bar_width, column_lefts, diagram_of }
import ../flow/routes { routes_of }

const column_titles: List<Text> = ["First phrase", "Second", "Third, or last", "Where they ended"]

// A phrase needs about one attempt in this many to get a name in a column.
const named_share = 70

pub view Flow() {
  live least = dashboard.shown.size / named_share
  live diagram = diagram_of(routes_of(dashboard.shown, @least, dashboard.filter.phrase))

  <div class="scroller">
    <div class="titles" aria-hidden="true">
      for column, title in column_titles key column {
        <span style.left="{column_lefts[column]}%">{title}</span>
      }
    </div>
    <div class="diagram" style.height="{@diagram.height}px">
      <svg viewBox="0 0 100 {@diagram.height}" preserveAspectRatio="none" aria-hidden="true">
        for ribbon in @diagram.ribbons key ribbon.route {
          <path class="ribbon" data-outcome={ribbon.route.outcome} d={ribbon.outline()}/>
        }
      </svg>
      for column, title in column_titles key column {
        <div role="group" aria-label={title}>
          for bar in @diagram.bars if bar.column == column key bar.stop { <Stop bar={bar}/> }
        </div>
      }
    </div>
  </div>
}

view Stop(bar: Bar) {
  <div
    class="stop"
    class.phrase={bar.stop is :phrase(_)}
    data-outcome={if bar.stop is :no_page(outcome) { outcome }}
    style.left="{column_lefts[bar.column]}%"
    style.top="{bar.top + (bar.height - bar.room()) / 2.0}px"
    style.height="{bar.room()}px"
  >
    <span class="bar" style.height="{bar.height}px"></span>
    <span class="label">
      <span class="name">{bar.stop.label()}</span>" "<small>{bar.count}</small>
    </span>
  </div>
}
