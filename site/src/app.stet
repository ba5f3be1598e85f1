import site
import widgets/dialog
import widgets/toasts
import ./dashboard
import ./flow/totals { totals_of }
import ./sample/month
import ./views/attempt_table { AttemptTable }
import ./views/filters { Outcomes }
import ./views/findings { Findings }
import ./views/flow { FlowPanel }
import ./views/rules { RulesButton }
import ./views/try_it { TryItButton }

const config = site.Config { base: "./" }

view Page() {
  <main class="dashboard">
    <Masthead/>
    <Outcomes/>
    <FlowPanel/>
    <Findings/>
    <AttemptTable/>
    <dialog.ConfirmDialog/>
    <toasts.ToastList/>
  </main>
}

view Masthead() {
  live totals = totals_of(dashboard.attempts)
  live source = if dashboard.source.has_month {
    "{month.days} days of made-up searches"
  } else {
    "your own searches"
  }

  <header class="masthead">
    <hgroup>
      <p class="eyebrow">"Wherry docs · {@source}"</p>
      <h1>"Searches that found nothing"</h1>
      <p class="lede">
        <b>"{@totals.searches.with_noun("search", "searches")}"</b>
        ", {@totals.half_typed.with_commas()} of them half-typed, joined into "
        <b>"{@totals.attempts.with_noun("attempt", "attempts")}"</b>
        " by {@totals.visitors.with_noun("visitor", "visitors")}."
      </p>
    </hgroup>
    <div class="controls"><RulesButton/><TryItButton/></div>
  </header>
}
