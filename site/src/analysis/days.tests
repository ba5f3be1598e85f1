import ../sample/wherry { wherry_docs }
import ./attempts { attempts_in }
import ./helpers { returns, search, stays }
import ./searches { Search }
import ./settings { Settings }

// The helpers' searches are timed from the start of 1970.
const midnight = 86_400

fn january(day: Int) -> time.Date? { time.Date.of(1970, 1, day) }

// What counts on the 1st, and what counts after it.
fn before_and_after(log: [Search]) -> List<Text> {
  attempts = attempts_in(log, wherry_docs, Settings {})
  [Days { to: january(1) }, Days { from: january(2) }].map(days => {
    attempts
      .filter(it => days.counts(it))
      .map(it => "{it.phrases.join(" > ")}: {it.outcome.name}")
      .join(", ")
  })
}

test "both days are included, to their very ends" {
  days = Days { from: january(2), to: january(3) }
  (start, end) = (Moment.epoch() + 24h, Moment.epoch() + 72h)
  expect days.has(start) and days.has(end - 1ms)
  expect not days.has(start - 1ms) and not days.has(end)
}

test "a rewording over midnight is one success, on the day of its first phrase" {
  log = [search(midnight - 5, "cron"), search(midnight + 5, "schedule", clicks: stays(:schedules))]
  expect before_and_after(log) == ["cron > schedule: reworded", ""]
}

test "half a phrase before midnight counts with the whole one after it" {
  log = [search(midnight - 1, "terra"), search(midnight + each(0, 200), "terraform")]
  expect before_and_after(log) == ["", "terraform: nothing"]
  expect before_and_after([search(midnight - 5, "enviro"), search(midnight + 5, "cron")])
    == ["", "cron: nothing"]
}

test "a box that was emptied days ago doesn't date the next attempt" {
  log = [search(0, "cron"), search(10, ""), search(5 * midnight, "terraform")]
  expect before_and_after(log) == ["cron: nothing", "terraform: nothing"]
}

test "coming straight back after midnight is still no success" {
  log = [search(midnight - 2, "logs", clicks: returns(:logs, 4s))]
  expect before_and_after(log) == ["logs: bounced", ""]
}

test "an attempt with no phrase counts on the day of its last search" {
  expect before_and_after([search(midnight - 1, "env"), search(midnight, "enviro")])
    == ["", ": unfinished"]
}
