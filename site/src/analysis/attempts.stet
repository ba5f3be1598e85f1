// An attempt is everything that one visitor tried while looking for one thing.
import ./docs { Doc, Docs, Version }
import ./runs { runs_of, shared_along }
import ./searches { Search }
import ./settings { Settings }
import ./steps { Step, steps_in }
import ./typing { is_half_typed }

pub table Outcome | is_success: Bool | is_failure: Bool | label: Str {
  first_try       | true             | false            | "Found first time"
  reworded        | true             | false            | "Found by rewording"
  bounced         | false            | true             | "Looked, then gave up"
  nothing         | false            | true             | "Opened nothing"
  unfinished      | false            | false            | "Stopped typing"
}

pub type Attempt {
  // Shared, since the page keeps many lists of attempts.
  pub readonly steps: Frozen<List<Step>>,
  // In the order that they were tried. Mending a slip doesn't make a new phrase.
  pub readonly phrases: List<Text>,
  pub readonly settled_on: Doc?,
  pub readonly outcome: Outcome,
} where steps.size > 0
  claim @outcome.is_success == (@settled_on is not none)

  // Half a phrase is never a failure, and a whole one that led nowhere always is.
  claim @outcome.is_failure
    == (@settled_on is none and any step in @steps { step.wording.is_finished() })

  claim if @outcome.is_success { (@outcome == :reworded) == (@phrases.size > 1) }
  claim if @outcome.is_failure {
    (@outcome == :bounced) == any step in @steps {
      any search in step.searches { search.clicks.size > 0 }
    }
  }

  // Its phrases are those of its steps, leaving out any that's only half of one.
  claim every phrase in @phrases {
    any step in @steps { step.is_phrase and step.phrase() == phrase }
  }

  claim every step in @steps { not step.is_phrase or @phrases.has(step.phrase()) }

  // They're in the order of the steps, and only one that's the same as the one before is dropped.
  claim @phrases == @steps.filter(step => step.is_phrase).map(step => step.phrase()).deduped()

fn Attempt.new(steps: [Step], settings: Settings) -> Attempt {
  proved require steps.size > 0
  proved require every i in 1..steps.size {
    link_between(steps[i - 1], steps[i], settings) is not none
  }

  proved require every step in steps {
    every search in step.half_typed() { search.settled_on(settings) is none }
  }

  claim identical(result.steps, steps)
  claim result.settled_on == steps[steps.size - 1].settled_on(settings)
  claim result.has_one_visitor() and result.has_one_version()
  claim result.outcome.is_success or result.never_stayed(settings)

  proof shared_along(steps, step => step.search().visitor)
  proof shared_along(steps, step => step.search().version)
  settled_on = steps[steps.size - 1].settled_on(settings)
  var phrases = steps.filter(step => step.is_phrase).map(step => step.phrase())
  phrases.dedup()
  outcome: Outcome = if settled_on is not none {
    if phrases.size > 1 { :reworded } else { :first_try }
  } else if not steps.any(step => step.wording.is_finished()) {
    :unfinished
  } else if steps.any(step => step.searches.any(search => not search.clicks.is_empty())) {
    :bounced
  } else {
    :nothing
  }

  Attempt { steps: Frozen.of(steps), phrases, settled_on, outcome }
}

pub fn Attempt.last_step(self) -> read Step { @steps[@steps.size - 1] }

pub fn Attempt.visitor(self) -> Int { @last_step().search().visitor }

pub fn Attempt.version(self) -> Version { @last_step().search().version }

pub fn Attempt.began_at(self) -> Moment { @steps[0].first_keystroke().at }

spec fn Attempt.has_one_visitor(self) -> Bool {
  every step in @steps {
    every search in step.searches { search.visitor == @visitor() }
  }
}

spec fn Attempt.has_one_version(self) -> Bool {
  every step in @steps {
    every search in step.searches { search.version == @version() }
  }
}

spec fn Attempt.never_stayed(self, settings: Settings) -> Bool {
  every step in @steps {
    every search in step.searches { search.found_no_page(settings) }
  }
}

// Rule 1 of README.md.
spec fn goes_on(step: Step, next: Step, settings: Settings) -> Bool {
  (last, first) = (step.searches[step.searches.size - 1], next.first_keystroke())
  pause = last.pause_before(first)
  shares_word = any word in step.wording.words { next.wording.words.has(word) }
  last.visitor == first.visitor
    and last.version == first.version
    and last.found_no_page(settings)
    and (pause <= 1s * settings.short_pause_seconds
      or (shares_word and pause <= 1m * settings.long_pause_minutes))
}

// Why a step goes on from the one before it.
pub type Link = soon_after | shares_word(Text)

pub fn link_between(step: Step, next: Step, settings: Settings) -> Link? {
  claim (result is not none) == goes_on(step, next, settings)

  // The word that the page gives as the reason is in both phrases.
  claim if result is some(:shares_word(word)) {
    step.wording.words.has(word) and next.wording.words.has(word)
  }

  if not step.search().is_same_reader(next.search()) { return none }
  if step.settled_on(settings) is not none { return none }

  // The pause ends with the first keystroke, but the words are those of the finished phrase.
  pause = step.search().pause_before(next.first_keystroke())
  shared = step.wording.words.first_where(word => next.has_word(word))
  if shared is some(word) and pause <= settings.long_pause() { return Link.shares_word(word) }
  if pause <= settings.short_pause() { Link.soon_after } else { none }
}

// The log may be in any order.
pub fn attempts_in(log: [Search], docs: Docs, settings: Settings) -> List<Attempt> {
  // Every search belongs to exactly one attempt.
  spec all_steps = result.flat_map(it => it.steps)
  spec all_searches = all_steps.flat_map(step => step.searches)
  claim is_permutation(all_searches, log)

  // Each visitor's searches are together and in order, so "the next" below is their next in time.
  claim every i in 1..all_searches.size {
    (earlier, later) = (all_searches[i - 1], all_searches[i])
    earlier.visitor < later.visitor or (earlier.visitor == later.visitor and earlier.at <= later.at)
  }

  // A half-typed search is in the same step as the next, so it has no outcome of its own.
  claim every i in 1..all_steps.size {
    not is_half_typed(all_steps[i - 1].search(), all_steps[i].searches[0], settings)
  }

  // No other search is folded into the next.
  claim every step in all_steps { step.is_typed_in_one_go(settings) }

  // A search that's left unfinished counts as a phrase only if it found a page.
  claim every step in all_steps { step.is_phrase_if_meant(settings) }

  // If the typed words would find the page by its title or text, so would the phrase. Only half a
  // word that was completed may rest instead on a finished search that returned the page.
  claim every step in all_steps { step.is_read_as_found(all_steps, docs, settings) }

  // A step is joined to the one before it if it goes on from that, and is otherwise kept apart.
  claim every attempt in result {
    every i in 1..attempt.steps.size { goes_on(attempt.steps[i - 1], attempt.steps[i], settings) }
  }

  claim every i in 1..result.size {
    not goes_on(result[i - 1].last_step(), result[i].steps[0], settings)
  }

  // A click that's followed by an immediate return isn't a success.
  claim every attempt in result {
    if attempt.settled_on is some(doc) { attempt.last_step().search().stayed_on(doc, settings) }
  }

  // Nobody who stayed on a page is said to have failed.
  claim every attempt in result { attempt.outcome.is_success or attempt.never_stayed(settings) }

  // No attempt mixes up two people, or two versions.
  claim every attempt in result { attempt.has_one_visitor() and attempt.has_one_version() }

  steps = steps_in(log.sorted_by(search => (search.visitor, search.at)), docs, settings)
  runs = runs_of(steps, (step, next) => link_between(step, next, settings) is not none)
  attempts = runs.map(run => Attempt(run, settings))
  proof flat_map_same(attempts, attempt => attempt.steps, runs, run => run)
  attempts
}
