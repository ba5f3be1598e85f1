import site
import ./dashboard
import ./sample/month
import ./views/flow { Flow }

const config = site.Config { base: "./" }

view Page() {
  <main class="dashboard">
    <header class="masthead">
      <hgroup>
        <p class="eyebrow">"Wherry docs · {month.days} days of made-up searches"</p>
        <h1>"Searches that found nothing"</h1>
      </hgroup>
    </header>
    <section class="panel" id="flow">
      <h2>{dashboard.filter.describe(dashboard.shown.size)}</h2>
      <Flow/>
    </section>
  </main>
}
