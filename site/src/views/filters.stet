// The controls above the flow: outcomes, versions, dates and a field to find a phrase.
import icons { Icon }
import time
import widgets/combobox
import ../analysis/attempts { Attempt, Outcome }
import ../analysis/days { Days }
import ../dashboard
import ../flow/filter { Filter }
import ../flow/totals { failure_share, outcome_share, phrases_like, spellings_of }
import ../analysis/docs { Version, no_version }
import ../selection

const most_suggestions = 8

pub view Outcomes() {
  <div class="outcomes" role="group" aria-label="Outcomes">
    for outcome in Outcome.all {
      share = outcome_share(dashboard.attempts, selection.filter, outcome)
      <button
        class="plain outcome"
        data-outcome={outcome}
        aria-label={outcome.label}
        aria-describedby="figure-{outcome.name}"
        aria-pressed={selection.filter.outcome == outcome}
        on.click={selection.toggle_outcome(outcome)}
      >
        <span class="name">{outcome.label}</span>
        <span class="figure" id="figure-{outcome.name}">
          <b>{share.part.with_commas()}</b>" "<small>"{share.percent()}%"</small>
        </span>
        <span class="meter"><span style.width="{share.percent()}%"></span></span>
      </button>
    }
  </div>
}

pub view Versions() {
  live by_version = dashboard.attempts.group_by(attempt => attempt.version())

  if dashboard.versions.is_empty() { return }
  <div class="segmented versions" role="group" aria-label="Product version">
    <VersionButton version={none} attempts={dashboard.attempts} place={0}/>
    for i, version in dashboard.versions key version {
      <VersionButton version={version} attempts={@by_version.get(version) else []} place={i + 1}/>
    }
  </div>
}

view VersionButton(version: Version?, attempts: List<Attempt>, place: Int) {
  live phrase = selection.filter.phrase
  live days = selection.filter.days
  live share = failure_share(attempts, Filter { phrase: @phrase, version, days: @days })
  live share_id: HtmlName = "failures-{place}"

  <button
    aria-label={spoken_name(version)}
    aria-describedby={@share_id}
    aria-pressed={selection.filter.version == version}
    on.click={selection.choose_version(version)}
  >
    <span>{version?.label() else "All versions"}</span>" "
    <small id={@share_id}>
      if @share.whole == 0 { "no attempts" } else { "{@share.percent()}% fail" }
    </small>
  </button>
}

fn spoken_name(version: Version?) -> Text {
  one = version else return "All versions"
  if one == no_version { one.label() } else { "Version {one.label()}" }
}

pub view Dates() {
  live days = selection.filter.days

  // Several keys may each change a date that's being typed. They share this name, so that Back
  // undoes them together.
  var typing = ""

  // Clearing makes the fields afresh, since half a date is in no var and would stay.
  var clearings = 0

  <div
    class="dates"
    role="group"
    aria-label="Dates"
    aria-describedby="whole-days"
    on.keydown={if @typing == "" { @typing = "{Clock.now()}" }}
    on.focusout={@typing = ""}
  >
    <DateField
      key={@clearings}
      label="From"
      date={@days.from}
      on.pick={selection.choose_days(Days { ..@days, from: value }, step_name: @typing)}
    />
    <DateField
      key={@clearings}
      label="To"
      date={@days.to}
      on.pick={selection.choose_days(Days { ..@days, to: value }, step_name: @typing)}
    />
    <button
      on.click={
        selection.choose_days(Days {})
        @clearings += 1
      }
    >
      "All dates"
    </button>
    <small id="whole-days">
      "Whole days in UTC, both included. An attempt that runs past midnight counts on the day of "
      "its first phrase."
    </small>
  </div>
}

// Without a `max`, a browser waits for a year of six digits.
view DateField(label: Str, date: time.Date?, on.pick: time.Date?) {
  <label>
    {label}<input type="date" max="9999-12-31" value={date} on.change={on.pick(value)}/>
  </label>
}

pub view PhraseFinder() {
  var typed = ""
  live options = phrases_like(@typed, dashboard.in_range).first_items(most_suggestions).list()

  <combobox.Combobox
    aria-label="Find a phrase"
    placeholder="Find a phrase…"
    text={@typed}
    options={@options}
    mode={:auto_highlight}
    no_options="Nobody searched for that."
    on.input={@typed = value}
    on.pick={
      selection.follow(value.0)
      @typed = ""
    }
  >
    view row(option) {
      <code>{option.0}</code>" "<small class="muted">{option.1}</small>
    }
  </combobox.Combobox>
}

// What's picked, each with a way to let go of it.
pub view Picked() {
  live filter = selection.filter

  if not @filter.is_overview() {
    <div class="picked">
      if @filter.phrase is some(phrase) {
        <Chip label="“{phrase}”" on.remove={selection.toggle_phrase(phrase)}/>
      }
      if @filter.outcome is some(outcome) {
        <Chip label={outcome.label} on.remove={selection.toggle_outcome(outcome)}/>
      }
      if @filter.doc is some(doc) {
        <Chip label={dashboard.docs.name(doc)} on.remove={selection.toggle_doc(doc)}/>
      }
      if @filter.phrase is some(phrase) { <Spellings phrase={phrase}/> }
    </div>
  } else {
    <p class="picked muted">"Click a phrase, a page, an outcome or a version to follow it."</p>
  }
}

view Chip(label: Str, on.remove) {
  <button class="small pick" aria-label="Remove {label}" on.click={on.remove()}>
    {label}<Icon name={icons.x}/>
  </button>
}

view Spellings(phrase: Str) {
  live spellings = spellings_of(phrase, dashboard.shown)

  if not @spellings.is_empty() {
    <span class="muted">"Typed as"</span>
    for (text, count) in @spellings key text {
      <span class="spelling"><code>{text}</code>" "<small>"×{count}"</small></span>
    }
  }
}
