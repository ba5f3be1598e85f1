// The figures that sum up some attempts.
import ../analysis/attempts { Attempt, Outcome }
import ../analysis/words { words_in }
import ../findings/votes { by_frequency }
import ./filter { Filter }

pub data Totals { searches: Int, half_typed: Int, attempts: Int, visitors: Int }

pub fn totals_of(attempts: [Attempt]) -> Totals {
  searches = attempts.sum(attempt => attempt.steps.sum(step => step.searches.size))
  finished = attempts.sum(attempt => attempt.steps.count(step => step.is_phrase))
  visitors = Set.of(attempts.map(attempt => attempt.visitor())).size
  Totals { searches, half_typed: searches - finished, attempts: attempts.size, visitors }
}

// How many attempts had this outcome, and how many there were, of those that the rest of the
// filter matches.
pub fn outcome_share(attempts: [Attempt], filter: Filter, outcome: Outcome) -> Share {
  share_of(attempts, Filter { ..filter, outcome: none }, it => it.outcome == outcome)
}

// How many failed, of those with the filter's phrase, version and days.
pub fn failure_share(attempts: [Attempt], filter: Filter) -> Share {
  any_ending = Filter { ..filter, outcome: none, doc: none }
  share_of(attempts, any_ending, it => it.outcome.is_failure)
}

fn share_of(attempts: [Attempt], filter: Filter, is_part: fn(Attempt) -> Bool) -> Share {
  matching = attempts.filter(it => filter.matches(it))
  Share { part: matching.count(is_part), whole: matching.size }
}

pub data Share { part: Int, whole: Int }

pub fn Share.percent(self) -> Int {
  if @whole == 0 { 0 } else { (200 * @part + @whole) / (2 * @whole) }
}

// Each phrase and how many attempts tried it, with the commonest first.
fn phrase_counts(attempts: [Attempt]) -> List<(Text, Int)> {
  by_frequency(attempts.flat_map(attempt => Set.of(attempt.phrases).keys()))
}

// The phrases that have each word of the text, or that somebody's search for it was grouped with.
pub fn phrases_like(text: Str, attempts: [Attempt]) -> List<(Text, Int)> {
  wanted = words_in(text)
  if wanted.is_empty() { return phrase_counts(attempts) }

  grouped_with = Set.of(attempts.flat_map(attempt => {
    attempt.steps.filter(step => words_in(step.search().text) == wanted).map(step => step.phrase())
  }))

  phrase_counts(attempts)
    .filter(((phrase, _)) => grouped_with.has(phrase) or wanted.all(word => phrase.contains(word)))
}

// Each way that a phrase was typed, and how often.
pub fn spellings_of(phrase: Str, attempts: [Attempt]) -> List<(Text, Int)> {
  by_frequency(attempts.flat_map(attempt => {
    attempt.steps
      .filter(step => step.is_phrase and step.phrase() == phrase)
      .map(step => "{step.search().text.trim()}")
  }))
}
