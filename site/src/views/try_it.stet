// Lets the reader search Wherry's docs, and shows how the dashboard reads that as it happens.
import icons { Icon }
import widgets/dialog
import widgets/toasts
import ../analysis/attempts { attempts_in }
import ../dashboard
import ../findings/changes { Change, changes_in, stray_changes_in, visitors_by_change }
import ../findings/history { History }
import ../sample/wherry { WherryDoc, WherryVersion, wherry_docs }
import ../sample/own_visit { OwnVisit, unnumbered }
import ../sample/site_search { as_log }
import ./story { Story }

var is_open = false
var visit = OwnVisit()
var version = WherryVersion.v3_1

pub view TryItButton() {
  <button class="primary" on.click={@is_open = true}>
    <Icon name={icons.search}/>"Search the docs yourself"
  </button>
  if @is_open {
    <dialog.Dialog class="try-it" aria-label="Search the docs yourself" on.close={leave()}>
      <h2>"Search the docs yourself"</h2>
      <div class="sides"><Site/><Reading/></div>
      <footer>
        <button disabled={@visit.searches.is_empty()} on.click={start_next_visit()}>
          "Come back as someone else"
        </button>
        <button class="primary" on.click={leave()}>"Leave the site"</button>
      </footer>
    </dialog.Dialog>
  }
}

fn end_visit() {
  if @visit.searches.is_empty() { return }
  dashboard.add_visit(@visit.searches)
  @visit = OwnVisit()
  toasts.show("Your visit is in the log.", kind: :success)
}

// Closing or reloading the tab is one more way of leaving the site.
task end_visit_with_page {
  loop {
    await Window.wait_for(["pagehide"])
    end_visit()
  }
}

fn start_next_visit() {
  end_visit()
  Window.focus("docs-search")
}

fn leave() {
  end_visit()
  @is_open = false
}

fn change_version(chosen: WherryVersion) {
  @version = chosen
  if not @visit.text().is_blank() { @visit.search(@visit.text(), chosen, Clock.now()) }
}

view Site() {
  <section class="site" aria-label="Wherry docs">
    <header>
      <span class="name"><Icon name={icons.sailboat}/>"Wherry docs"</span>
      <select aria-label="Docs version" value={@version} on.change={change_version(value)}>
        for choice in WherryVersion.all { <option value={choice.name}>{choice.label}</option> }
      </select>
    </header>
    <input
      id="docs-search"
      aria-label="Search the docs"
      placeholder="Search the docs…"
      autocomplete="off"
      maxlength="80"
      autofocus
      value={@visit.text()}
      on.input={@visit.search(value, @version, Clock.now())}
    />
    if @visit.reading is some(page) { <DocPage doc={page.doc}/> } else { <Results/> }
  </section>
}

view Results() {
  if @visit.text().is_blank() {
    <p class="hint">
      "Say you need to wipe the build cache, or to run a job at night. What would you type?"
    </p>
  } else if @visit.results().is_empty() {
    <p class="hint">"No results for “{@visit.text().trim()}”."</p>
  } else {
    <ol class="results">
      for doc in @visit.results() {
        <li>
          <button
            class="plain"
            aria-label="Open {doc.title}"
            on.click={@visit.open(doc, Clock.now())}
          >
            <b>{doc.title}</b><small>{doc.summary}</small>
          </button>
        </li>
      }
    </ol>
  }
}

view DocPage(doc: WherryDoc) {
  <article>
    <button
      class="small"
      autofocus
      on.click={
        @visit.go_back(Clock.now())
        Window.focus("docs-search")
      }
    >
      <Icon name={icons.arrow_left}/>"Back to the results"
    </button>
    <h3>{doc.title}</h3>
    <p>{doc.summary}</p>
    <p class="hint">
      "Go back within {dashboard.settings.quick_return_seconds} seconds, and this click isn't a success."
    </p>
  </article>
}

// The visit is read with the whole log, since that shows the usual spellings and what they return.
view Reading() {
  live attempts =
    attempts_in(dashboard.sample_log + as_log(@visit.searches), wherry_docs, dashboard.settings)
  live own = @attempts.filter(attempt => attempt.visitor() == unnumbered)
  live history = History(@attempts)
  live voters = visitors_by_change(@attempts, @history)

  <section class="reading" aria-label="What the dashboard sees">
    <div>
      <p class="eyebrow">"What the dashboard sees"</p>
      if @own.is_empty() {
        <p class="hint">
          "Nothing yet. Reword a search until it works, and stay on the page. "
          "Make the same change as {dashboard.settings.several} different people, and it becomes a synonym, "
          "so long as you're at least one in ten of those who tried your phrase."
        </p>
      }
      for i, attempt in @own key i {
        <h3>"Attempt {i + 1}"</h3>
        <Story attempt={attempt} docs={wherry_docs} settings={dashboard.settings}/>
        for change in Set.of(changes_in(attempt, @history)).keys() key change {
          <Tally change={change} visitors={@voters[change].size}/>
        }
        for (phrase, change) in Set.of(stray_changes_in(attempt, @history)).keys() key phrase {
          <Stray phrase={phrase} change={change}/>
        }
      }
    </div>
  </section>
}

view Tally(change: Change, visitors: Int) {
  live needed = dashboard.settings.several

  <p class="tally" class.reached={visitors >= @needed}>
    <code>"{change.from} → {change.to}"</code>
    if visitors >= @needed {
      " is a synonym to add, from {visitors} visitors."
    } else {
      " has {visitors} of the {@needed} visitors that a synonym needs."
    }
  </p>
}

view Stray(phrase: Str, change: Change) {
  <p class="stray">
    <code>"{change.from} → {change.to}"</code>
    " isn't counted, since it's straying: fewer than one in ten of the visitors who tried “{phrase}” "
    "settled on {wherry_docs.name(change.doc)}, and that phrase doesn't return it in any version."
  </p>
}
