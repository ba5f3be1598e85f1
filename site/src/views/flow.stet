// The flow of rewordings. Its ribbons are one SVG, and its stops are buttons laid over that.
import ../dashboard
import ../flow/filter { Filter }
import ../flow/layout { Bar, column_lefts, diagram_of }
import ../flow/routes { Stop, busiest_pages, routes_of }
import ../selection
import ./filters { Dates, PhraseFinder, Picked, Versions }

const column_titles: List<Text> = ["First phrase", "Second", "Third, or last", "Where they ended"]

// A phrase needs about one attempt in this many to get a name in a column.
const named_share = 70

// Moving more ribbons than this at once would hold up the page.
const most_animated = 300

// A flow that's many screens long is drawn from the top, this many pixels in each frame.
const depth_per_frame = 4000.0

pub view FlowPanel() {
  var names_every_phrase = false

  <section class="panel" id="flow" aria-label="Flow of rewordings">
    <header>
      <h2 aria-live="polite">{selection.filter.describe(dashboard.shown.size, dashboard.docs)}</h2>
      <div class="controls"><Versions/><PhraseFinder/><Dates/></div>
    </header>
    <Picked/>
    if selection.filter.phrase is some(phrase) {
      for i, verdict in dashboard.report.verdicts_on(phrase, dashboard.docs) key i {
        <p class="verdict">{verdict}</p>
      }
    }
    if dashboard.shown.is_empty() {
      <div class="empty">
        <p role="status">
          {selection.filter.days.why_empty(dashboard.attempts) else "No attempt fits all of that."}
        </p>
        <button on.click={selection.show(Filter {})}>"Show everything"</button>
      </div>
    } else {
      <div class="drawing">
        <Diagram names_every_phrase={edit @names_every_phrase}/>
        <label class="every">
          <input type="checkbox" role="switch" checked={edit @names_every_phrase}/>
          "Name the rare phrases too"
        </label>
      </div>
    }
  </section>
}

view Diagram(edit names_every_phrase: Bool) {
  // The bar under the pointer or the focus, whose ribbons stand out.
  var lit: Bar? = none

  live least = if @names_every_phrase { 1 } else { dashboard.shown.size / named_share }
  live pages = busiest_pages(dashboard.shown, dashboard.docs)
  live diagram = diagram_of(routes_of(dashboard.shown, @least, selection.filter.phrase, @pages))

  // How far down it's been drawn. That only counts while it has the same height.
  var progress = (0.0, 0.0)
  live height = @diagram.height
  live depth = if @progress.0 == @height { @progress.1 } else { depth_per_frame }

  task draw_the_rest {
    restart on @height

    @progress = (@height, depth_per_frame)
    while @depth < @height {
      _ = await Window.next_frame()
      @progress = (@height, @depth + depth_per_frame)
    }
  }

  <p class="sideways">"Scroll sideways to see where they ended →"</p>
  <div class="scroller">
    <div class="titles" aria-hidden="true">
      for column, title in column_titles key column {
        <span style.left="{column_lefts[column]}%">{title}</span>
      }
    </div>
    <div
      class="diagram"
      class.crowded={@diagram.ribbons.size > most_animated}
      style.height="{@diagram.height}px"
    >
      <svg viewBox="0 0 100 {@diagram.height}" preserveAspectRatio="none" aria-hidden="true">
        for ribbon in @diagram.ribbons if ribbon.tops[0] < @depth key ribbon.route {
          <path
            class="ribbon"
            class.lit={@lit is some(bar) and ribbon.route.stops[bar.column] == bar.stop}
            data-outcome={ribbon.route.outcome}
            d={ribbon.outline()}
          />
        }
      </svg>
      for column, title in column_titles key column {
        <div role="group" aria-label={title}>
          for bar in @diagram.bars if bar.column == column and bar.top < @depth key bar.stop {
            <StopButton
              bar={bar}
              on.name_all={@names_every_phrase = true}
              on.light={@lit = if value { bar } else { none }}
            />
          }
        </div>
      }
    </div>
  </div>
}

view StopButton(bar: Bar, on.name_all, on.light: Bool) {
  live label = bar.stop.label(dashboard.docs)

  <button
    class="plain stop"
    class.phrase={bar.stop is :phrase(_)}
    data-outcome={if bar.stop is :no_page(outcome) { outcome }}
    aria-disabled={bar.stop is :other_pages}
    aria-pressed={is_picked(bar.stop, selection.filter)}
    style.left="{column_lefts[bar.column]}%"
    style.top="{bar.top + (bar.height - bar.room()) / 2.0}px"
    style.height="{bar.room()}px"
    on.click={if bar.stop is :other_phrases { on.name_all() } else { pick(bar.stop) }}
    on.pointerenter={on.light(true)}
    on.pointerleave={on.light(false)}
    on.focus={on.light(true)}
    on.blur={on.light(false)}
  >
    <span class="bar" style.height="{bar.height}px"></span>
    <span class="label">
      <span class="name" title={@label}>{@label}</span>" "<small>{bar.count}</small>
    </span>
  </button>
}

fn is_picked(stop: Stop, filter: Filter) -> Bool {
  match stop {
    :phrase(phrase) => filter.phrase == phrase
    :page(doc) => filter.doc == doc
    :no_page(outcome) => filter.outcome == outcome
    :half_typed => filter.outcome == :unfinished
    :other_phrases | :other_pages | :passing(_) => false
  }
}

fn pick(stop: Stop) {
  match stop {
    :phrase(phrase) => selection.toggle_phrase(phrase)
    :page(doc) => selection.toggle_doc(doc)
    :no_page(outcome) => selection.toggle_outcome(outcome)
    :half_typed => selection.toggle_outcome(:unfinished)
    :other_phrases | :other_pages | :passing(_) => {}
  }
}
