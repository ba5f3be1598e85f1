// The attempts that the flow shows, one to a row. A row opens its story.
import fields
import extra/data_table
import widgets/dialog
import ../analysis/attempts { Attempt, Outcome }
import ../analysis/docs { Docs, no_version }
import ../dashboard
import ../selection
import ./story { Story, ending_of }

data Row {
  // Where the attempt is in `dashboard.shown`.
  position: Int,
  phrases: Text,
  ending: Text,
  outcome: Outcome,
  searches: Int,
  version: Text,
  visitor: Text,
  began: Moment,
}

Row is fields.Fields

fn row_of(position: Int, attempt: Attempt, docs: Docs) -> Row {
  phrases = if attempt.phrases.is_empty() {
    "{attempt.last_step().search().text}…"
  } else {
    attempt.phrases.join(" → ")
  }

  Row {
    position,
    phrases,
    ending: ending_of(attempt, docs),
    outcome: attempt.outcome,
    searches: attempt.steps.sum(step => step.searches.size),
    version: attempt.version().label(),
    visitor: dashboard.visitor_name(attempt.visitor()),
    began: attempt.began_at(),
  }
}

pub view AttemptTable() {
  var opened: Attempt? = none

  <section class="panel" id="attempts">
    <hgroup>
      <h2>"One by one"</h2>
      <p class="muted">"The attempts in the flow. Open one to see how its searches were read."</p>
    </hgroup>
    <Rows key={selection.filter} on.open={@opened = dashboard.shown.get(value)}/>
  </section>
  if @opened is some(attempt) {
    <dialog.Dialog aria-label="Attempt" on.close={@opened = none}>
      <h2>{heading_of(attempt)}</h2>
      <Story attempt={attempt} docs={dashboard.docs} settings={dashboard.settings}/>
      <footer><button on.click={@opened = none}>"Close"</button></footer>
    </dialog.Dialog>
  }
}

fn heading_of(attempt: Attempt) -> Text {
  (visitor, version) = (dashboard.visitor_name(attempt.visitor()), attempt.version())
  place = if version == no_version { "with no version" } else { "on version {version.label()}" }
  "Visitor {visitor}, {place}"
}

view Rows(on.open: Int) {
  var query = data_table.Query { page_size: 10 }

  live rows =
    List.filled_by(dashboard.shown.size, i => row_of(i, dashboard.shown[i], dashboard.docs))
  live columns = [
    data_table.column("phrases", "Phrases"),
    data_table.column("ending", "Ending"),
    data_table.column("searches", "Searches", numeric: true),
    data_table.column("version", "Version"),
    data_table.column("visitor", "Visitor", numeric: not dashboard.has_loaded_log),
    data_table.column("began", "Began"),
  ]
  live table = data_table.table(
    @rows,
    row => "{row.position}",
    @columns,
    @query,
    default_sort: "-began",
    on.query: @query = value,
  )

  <data_table.Table table={@table} label="Attempts" empty="No attempts.">
    view cell(row, field) {
      match field {
        "phrases" => <button class="plain row-link trail" on.click={on.open(row.position)}>
          <code>{row.phrases}</code>
        </button>
        "ending" => <span class="ending" data-outcome={row.outcome}>{row.ending}</span>
        else => "{@table.cell_text(row, field)}"
      }
    }
  </data_table.Table>
  <data_table.Footer table={@table}/>
}
