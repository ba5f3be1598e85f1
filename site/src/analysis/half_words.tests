// Generated logs, to check which searches are taken as half-typed and what they're read as.
import random
import ../findings/report { Evidence, report_on }
import ../loading/csv_helpers { header, pages_of, searching }
import ../loading/loaded_log { read_log }
import ./attempts { Attempt, attempts_in }
import ./helpers { Seed }
import ./settings { Settings }

fn attempts_of(rows: Str, pages: [Str]) -> List<Attempt> {
  log = read_log(header + rows, pages_of(pages))
  attempts_in(log.searches, log.docs, Settings {})
}

fn typed(attempt: Attempt) -> Text { attempt.last_step().search().text }

fn some_of(words: [Text], most: Int, edit rng: random.Rng) -> List<Text> {
  List.filled_by(rng.between(1, most), _ => words[rng.below(words.size)])
}

// Some start others, some are plurals or start only a filler, and some aren't a to z.
const short_words: List<Text> = [
  "r", "re", "red", "revert", "it", "its", "th", "the", "ci", "go", "c", "k8", "k8s", "é", "été",
]

test "one or two letters that start a word in the docs are half-typed, unless a title has them" (
  seed: Seed,
) {
  var rng = random.new(seed)
  (title, text) = (some_of(short_words, 2, edit rng), some_of(short_words, 8, edit rng))
  in_docs = title + text

  // Everyone also goes on from their word, so that nothing else would call it half-typed.
  var rows = ""
  for word in short_words {
    rows.add(searching(2, [word]) + searching(2, [" {word.upper_ascii()} "]))
    rows.add(searching(2, ["{word} {word}"]) + searching(2, ["{word}#"]))
  }

  for attempt in attempts_of(rows, ["/a,{title.join(" ")},{text.join("-")}"]) {
    letters = typed(attempt).trim().lower_ascii()
    if letters.contains("the") { continue }
    is_half_typed = letters.size <= 2
      and letters.bytes.all(byte => byte is 'a'..='z')
      and in_docs.any(word => word != letters and word.starts_with(letters))
      and not title.has(letters)
    expect attempt.outcome == if is_half_typed { :unfinished } else { :nothing }
  }
}

// All are in the docs, so that only a commoner phrase can make a search of them half-typed.
const whole_words: List<Text> = ["log", "logs", "login", "sign", "signal", "key", "keys"]
const fillers: List<Text> = ["in", "to", "the"]

// The same words, as somebody might type them.
fn disguised(phrase: Str, edit rng: random.Rng) -> Text {
  slipped = match rng.below(4) {
    0 => phrase.replace("signal", "singal")
    1 => phrase.upper_ascii()
    else => phrase
  }

  if rng.chance(0.3) { "how to {slipped}" } else { slipped }
}

test "a far commoner phrase excuses just the searches that start it, as somebody typed it" (
  seed: Seed,
) {
  var rng = random.new(seed)
  popular = some_of(whole_words, 1, edit rng) + some_of(whole_words + fillers, 2, edit rng)

  // It's most of a start of that phrase, so that it's often only just one, or only just not.
  kept = popular[..rng.below(popular.size)]
  tried = (
    kept + some_of(if kept.is_empty() { whole_words } else { whole_words + fillers }, 1, edit rng)
  ).join(" ")
  rows = searching(15, [disguised(popular.join(" "), edit rng)], opens: "/a")
    + searching(3, [disguised(tried, edit rng)])

  // Enough type “signal” in another phrase for “singal” to be a slip.
  attempts = attempts_of(rows + searching(40, ["red signal"], opens: "/a"), [
    "/a,Red,{whole_words.join(" ")}",
  ])
  usual = attempts.first_where(it => it.outcome.is_success and not typed(it).starts_with("red"))
    else panic("fifteen found it")
  for attempt in attempts.filter(it => not it.outcome.is_success) {
    is_same = attempt.last_step().phrase() == usual.last_step().phrase()
    is_half_typed = popular.join(" ").starts_with(tried) and not is_same
    expect attempt.outcome == if is_half_typed { :unfinished } else { :nothing }
  }
}

const rival_words: List<Text> = ["team", "teapot", "terraform", "theme", "red", "revert", "role"]

// The site finds the page by a search whose words each start one of `words`.
fn finds(query: Str, words: [Text]) -> Bool {
  query.words().list().all(start => words.any(word => word.starts_with(start)))
}

test "half a word is read as words that are known to find its page, or else makes no synonym" (
  seed: Seed,
) {
  var rng = random.new(seed)

  // The site knows all that's on the page, and the pages file only some of it.
  on_page = some_of(rival_words + ["add", "the"], 6, edit rng)
  listed = on_page.filter(_ => rng.chance(0.4))
  before = if rng.chance(0.3) { "add " } else { "" }
  var rows = "", known = rival_words.map(it => before + it).filter(it => finds(it, listed))
  for query in rival_words.flat_map(word => [word, "add {word}"].list()) {
    if rng.chance(0.5) { continue }
    results = if finds(query, on_page) { "/a" } else { "" }
    rows.add(searching(rng.between(1, 4), [query], results: results))
    if results != "" { known.push(query) }
  }

  starts: List<Text> = ["t", "te", "tea", "ter", "th", "r", "re", "rev"]
  half = before + starts[rng.below(starts.size)]
  rows.add(searching(3, ["permissions", half], opens: "/a"))
  log = read_log(header + rows, pages_of([
    "/a,A,{listed.join(" ")}",
    "/all,All,{rival_words.join(" ")}",
  ]))
  attempts = attempts_in(log.searches, log.docs, Settings {})
  found = attempts.filter(it => it.outcome == :reworded).map(it => it.last_step().phrase())
  synonyms = report_on(Evidence(attempts, log.docs), none, Settings {}).synonyms

  expect found.size == 3
  meant = known.filter(query => query.starts_with(half))
  if meant.is_empty() {
    expect found == [half, half, half] and synonyms.is_empty()
  } else {
    expect meant.has(found[0]) and synonyms.map(it => it.change.to) == [found[0]]

    // What the page says comes first.
    expect finds(found[0], listed) == meant.any(query => finds(query, listed))
  }
}
