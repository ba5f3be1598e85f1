// A range of dates, and which attempts count in it.
import time
import ./attempts { Attempt }

// Whole days in UTC, both included. An end that's none is open.
pub data Days { from: time.Date? = none, to: time.Date? = none }

pub fn Days.has(self, at: Moment) -> Bool {
  // A time outside the years 0 to 9999 is taken to be on the nearest day inside them.
  claim if time.min_millis * 1000 <= at.micros() <= time.max_millis * 1000 {
    result
      == ((@from is not some(first) or first.start_of_day() <= at)
        and (@to is not some(last) or at < last.start_of_day() + 24h))
  }

  (@from is not some(first) or first <= time.date(at))
    and (@to is not some(last) or time.date(at) <= last)
}

pub spec fn Days.covers(self, attempt: Attempt) -> Bool {
  every step in attempt.steps {
    every search in step.searches { @has(search.at) }
  }
}

// An attempt that runs past midnight counts whole, on the day of its first phrase. Cut in two, it
// would show a failure that never happened.
pub fn Days.counts(self, attempt: Attempt) -> Bool {
  // If all of its searches were on these days it counts, and if none was, it doesn't.
  claim if @covers(attempt) { result }
  claim if result {
    any step in attempt.steps { @has(step.search().at) }
  }

  // Its first phrase decides, so half a phrase never brings another day's failure with it.
  claim every i, step in attempt.steps {
    if step.is_phrase and every earlier in attempt.steps[..i] { not earlier.is_phrase } {
      result == @has(step.search().at)
    }
  }

  step = attempt.steps.find_where(it => it.is_phrase) else attempt.steps.size - 1
  @has(attempt.steps[step].search().at)
}

// Comparing the days before with the days after neither loses an attempt nor counts it twice.
pub proof fn before_or_after(attempt: Attempt, last: time.Date, next: time.Date) {
  require next.day_number() == last.day_number() + 1
  claim Days { to: last }.counts(attempt) != Days { from: next }.counts(attempt)
}

pub proof fn backwards_counts_nothing(attempt: Attempt, from: time.Date, to: time.Date) {
  require from > to
  claim not Days { from, to }.counts(attempt)
}

// It's none unless a range is picked in which no attempt counts.
pub fn Days.why_empty(self, attempts: [Attempt]) -> Text? {
  if self == Days {} or attempts.any(it => @counts(it)) { return none }
  if @from is some(first) and @to is some(last) and first > last { return "From is after To." }
  if attempts.any(it => it.steps.any(step => step.searches.any(search => @has(search.at)))) {
    "The searches on these days all belong to attempts that count on other days."
  } else {
    "No searches on these days."
  }
}

// It goes on from a heading, as in "Synonyms to add from 2027-01-04".
pub fn Days.suffix(self) -> Text {
  match (@from, @to) {
    (some(first), some(last)) if first == last => " on {first}"
    (some(first), some(last)) => " from {first} to {last}"
    (some(first), none) => " from {first}"
    (none, some(last)) => " up to {last}"
    (none, none) => ""
  }
}
