// Generated logs, to check that no spelling turns a number into another.
import random
import ../loading/csv_helpers { header, pages_of, searching }
import ../loading/loaded_log { read_log }
import ./attempts { attempts_in }
import ./helpers { Seed }
import ./settings { Settings }

// Each is written in several ways, with the numbers that a person would see in it. Many are one
// slip from another, or its start, or its halves.
const written: List<(Text, List<Text>)> = [
  ("3.1", ["3.1"]), ("31", ["31"]), ("3 1", ["3", "1"]), ("3-1", ["3", "1"]), ("3'1", ["3", "1"]),
  ("3. 1", ["3", "1"]), ("3..1", ["3", "1"]), ("3x1", ["3", "1"]), ("3.1.", ["3.1"]),
  ("3.10", ["3.10"]), ("310", ["310"]), ("3.1.0", ["3.1.0"]), ("31.0", ["31.0"]),
  ("3.1 0", ["3.1", "0"]), ("3.1s", ["3.1"]), ("v3.1.0", ["3.1.0"]), ("v3.10", ["3.10"]),
  ("node3.1", ["3.1"]), ("node31", ["31"]), ("node3 1", ["3", "1"]), ("node3x1", ["3", "1"]),
]

fn numbers_seen_in(phrase: Str) -> List<Text> {
  kept = phrase.bytes.map(byte => if byte is '0'..='9' | '.' { "{Char(byte)}" } else { " " })
  kept.join("").words().list().map(it => "{it}")
}

test "whatever else is typed or in the docs, a phrase has the numbers that were typed" (
  seed: Seed,
) {
  var rng = random.new(seed), numbers = Map<Text, List<Text>>(), rows = ""
  text = written.filter(_ => rng.chance(0.2)).map(it => it.0).join(" and ")
  for (typed, seen) in written {
    if rng.chance(0.5) { continue }

    // A last number with no dot may be half-typed, so there a word follows.
    is_last = seen[seen.size - 1].has('.') and rng.chance(0.5)
    query = if is_last { "upgrade {typed}" } else { "{typed} upgrade" }
    numbers[query] = seen
    rows.add(
      searching([1, 2, 5][rng.below(3)], [query], opens: if rng.chance(0.3) { "/a" } else { "" })
    )
  }

  log = read_log(header + searching(1, [""]) + rows, pages_of(["/a,Upgrade,{text}"]))
  for attempt in attempts_in(log.searches, log.docs, Settings {}) {
    step = attempt.last_step()
    if step.search().text == "" { continue }
    expect numbers_seen_in(step.phrase()) == numbers[step.search().text]
  }
}
