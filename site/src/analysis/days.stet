// A range of dates, and which attempts count in it.
import time
import ./attempts { Attempt }

// Whole days in UTC, both included. An end that's none is open.
pub data Days { from: time.Date? = none, to: time.Date? = none }

pub fn Days.has(self, at: Moment) -> Bool {
  (@from is not some(first) or first <= time.date(at))
    and (@to is not some(last) or time.date(at) <= last)
}

// An attempt that runs past midnight counts whole, on the day of its first phrase. Cut in two, it
// would show a failure that never happened.
pub fn Days.counts(self, attempt: Attempt) -> Bool {
  step = attempt.steps.find_where(it => it.is_phrase) else attempt.steps.size - 1
  @has(attempt.steps[step].search().at)
}

// It's none unless a range is picked in which no attempt counts.
pub fn Days.why_empty(self, attempts: [Attempt]) -> Text? {
  if self == Days {} or attempts.any(it => @counts(it)) { return none }
  if @from is some(first) and @to is some(last) and first > last { return "From is after To." }
  if attempts.any(it => it.steps.any(step => step.searches.any(search => @has(search.at)))) {
    "The searches on these days all belong to attempts that count on other days."
  } else {
    "No searches on these days."
  }
}

// It goes on from a heading, as in "Synonyms to add from 2027-01-04".
pub fn Days.suffix(self) -> Text {
  match (@from, @to) {
    (some(first), some(last)) if first == last => " on {first}"
    (some(first), some(last)) => " from {first} to {last}"
    (some(first), none) => " from {first}"
    (none, some(last)) => " up to {last}"
    (none, none) => ""
  }
}
