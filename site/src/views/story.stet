// One attempt, search by search, with the reason for each thing that the analysis decided.
import ../analysis/attempts { Attempt, link_between }
import ../analysis/docs { Docs }
import ../analysis/searches { Click, Search }
import ../analysis/settings { Settings }
import ../analysis/steps { Step }

pub view Story(attempt: Attempt, docs: Docs, settings: Settings) {
  <ol class="story" data-outcome={attempt.outcome}>
    for i, step in attempt.steps key i {
      <li>
        if attempt.steps.get(i - 1) is some(previous) {
          <p class="note joined">{why_joined(previous, step, settings)}</p>
        }
        <StepLines step={step} docs={docs} settings={settings}/>
      </li>
    }
    <li class="ending">{ending_of(attempt, docs)}</li>
  </ol>
}

view StepLines(step: Step, docs: Docs, settings: Settings) {
  live search = copy step.search()
  live half_typed = step.half_typed().map(it => "{it.text.trim()}").filter(it => not it.is_empty())

  if not @half_typed.is_empty() {
    <p class="note typing">"Half-typed: {abridged(@half_typed)}"</p>
  }
  <p class="search">
    <code>
      if @search.text.is_blank() { "(an empty box)" } else { {@search.text} }
    </code>" "
    <small>{@search.results.size.with_noun("result", "results")}</small>
  </p>
  if not step.is_phrase {
    <p class="note">"Never finished, so it isn't a failure."</p>
  } else if step.phrase() != @search.text {
    <p class="note">"Grouped with “{step.phrase()}”."</p>
  }
  for i, line in click_lines(step, docs, settings) key i { <p class="click">{line}</p> }
}

// Someone who types a key at a time makes a search for each, which is too many to read.
fn abridged(texts: [Text]) -> Text {
  if texts.size <= 4 { return texts.join(" · ") }
  "{texts[0]} · {texts[1]} · {texts.size - 3} more · {texts[texts.size - 1]}"
}

pub fn ending_of(attempt: Attempt, docs: Docs) -> Text {
  if attempt.settled_on is some(doc) {
    "Settled on {docs.name(doc)}"
  } else {
    attempt.outcome.label
  }
}

fn why_joined(previous: Step, step: Step, settings: Settings) -> Text {
  pause = spoken(previous.search().pause_before(step.first_keystroke()))
  if link_between(previous, step, settings) is some(:shares_word(word)) {
    "Same attempt: {pause} later, and shares “{word}”."
  } else {
    "Same attempt: only {pause} later."
  }
}

fn click_lines(step: Step, docs: Docs, settings: Settings) -> List<Text> {
  step.searches.flat_map(
    search => search.clicks.map(click => click_line(click, search, docs, settings))
  )
}

fn click_line(click: Click, search: Search, docs: Docs, settings: Settings) -> Text {
  place = if search.rank_of(click.doc) is some(rank) { " (result {rank})" } else { "" }
  opened = "Opened {docs.name(click.doc)}{place}"
  stay = click.back_after else return "{opened} and stayed."
  if click.is_quick_return(settings) {
    "{opened} but was back in {spoken(stay)}, so it isn't a success."
  } else {
    "{opened} and read for {spoken(stay)}."
  }
}

fn spoken(duration: Duration) -> Text {
  seconds = max(0, duration.seconds())
  if seconds < 60 { "{seconds} s" } else { "{seconds / 60} min {seconds % 60} s" }
}
