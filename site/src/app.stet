import site
import widgets/toasts
import ./dashboard
import ./flow/totals { totals_of }
import ./sample/month
import ./views/filters { Outcomes }
import ./views/findings { Findings }
import ./views/flow { FlowPanel }

const config = site.Config { base: "./" }

view Page() {
  <main class="dashboard">
    <Masthead/>
    <Outcomes/>
    <FlowPanel/>
    <Findings/>
    <toasts.ToastList/>
  </main>
}

view Masthead() {
  live totals = totals_of(dashboard.attempts)

  <header class="masthead">
    <hgroup>
      <p class="eyebrow">"Wherry docs · {month.days} days of made-up searches"</p>
      <h1>"Searches that found nothing"</h1>
      <p class="lede">
        <b>"{@totals.searches.with_commas()} searches"</b>
        ", {@totals.half_typed.with_commas()} of them half-typed, join up into "
        <b>"{@totals.attempts.with_commas()} attempts"</b>
        " by {@totals.visitors.with_commas()} visitors."
      </p>
    </hgroup>
  </header>
}
