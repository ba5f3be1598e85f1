import error_boundary { ErrorBoundary }
import site
import widgets/dialog
import widgets/toasts
import ./dashboard
import ./flow/totals { totals_of }
import ./my_log
import ./sample/month
import ./views/attempt_table { AttemptTable }
import ./views/filters { Outcomes }
import ./views/findings { Findings }
import ./views/flow { FlowPanel }
import ./views/load_log { LoadButtons, LoadSummary }
import ./views/rules { RulesButton }
import ./views/try_it { TryItButton }

const config = site.Config { base: "./" }

view Page() {
  <main class="dashboard">
    if my_log.state is :opening {
      <p class="opening" role="status"><span class="spinner"></span>" Reading the log…"</p>
    } else {
      <ErrorBoundary on.failure={my_log.report_failed_drawing()}>
        <Masthead/>
        <LoadSummary/>
        <Analysis key={my_log.edition}/>
      </ErrorBoundary>
    }
    <dialog.ConfirmDialog/>
    <toasts.ToastList/>
  </main>
}

view Analysis() {
  <Outcomes/>
  <FlowPanel/>
  <Findings/>
  <AttemptTable/>
}

view Masthead() {
  live totals = totals_of(dashboard.in_range)

  <header class="masthead">
    <hgroup>
      <Source/>
      <h1>"Searches that found nothing"</h1>
      <p class="lede">
        <b>"{@totals.searches.with_noun("search", "searches")}"</b>
        ", {@totals.half_typed.with_commas()} of them half-typed, joined into "
        <b>"{@totals.attempts.with_noun("attempt", "attempts")}"</b>
        " by {@totals.visitors.with_noun("visitor", "visitors")}."
      </p>
    </hgroup>
    <div class="controls">
      <RulesButton/>
      <LoadButtons/>
      if not dashboard.has_loaded_log { <TryItButton/> }
    </div>
  </header>
}

view Source() {
  if my_log.state is :shown(log, file_name, _) {
    dates = if log.first_day == log.last_day {
      "{log.first_day}"
    } else {
      "{log.first_day} to {log.last_day}"
    }
    <p class="eyebrow loaded">"{file_name} · {dates}"</p>
  } else if dashboard.source.has_month {
    <p class="eyebrow">"Wherry docs · {month.days} days of made-up searches"</p>
  } else {
    <p class="eyebrow">"Wherry docs · your own searches"</p>
  }
}
