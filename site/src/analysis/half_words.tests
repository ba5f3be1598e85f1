// Generated logs, to check which searches are taken as half-typed and what they're read as.
import random
import ../loading/helpers { header, pages_of, searching }
import ../loading/own_log { read_log }
import ./attempts { Attempt, attempts_in }
import ./settings { Settings }

type Seed = Int where 0 <= it < 1_000_000

fn attempts_of(rows: Str, pages: [Str]) -> List<Attempt> {
  log = read_log(header + rows, pages_of(pages))
  attempts_in(log.searches, log.docs, Settings {})
}

fn typed(attempt: Attempt) -> Text { attempt.last_step().search().text }

fn some_of(words: [Text], most: Int, edit rng: random.Rng) -> List<Text> {
  List.filled_by(rng.between(1, most), _ => words[rng.below(words.size)])
}

// Some start others, some are plurals or start only a filler, and some aren't a to z.
const short_words: List<Text> = [
  "r", "re", "red", "revert", "it", "its", "th", "the", "ci", "go", "c", "k8", "k8s", "é", "été",
]

test "one or two letters that start a word in the docs are half-typed, unless a title has them" (
  seed: Seed,
) {
  var rng = random.new(seed)
  (title, text) = (some_of(short_words, 2, edit rng), some_of(short_words, 8, edit rng))
  in_docs = title + text

  // Everyone also goes on from their word, so that nothing else would call it half-typed.
  var rows = ""
  for word in short_words {
    rows.add(searching(2, [word]) + searching(2, [" {word.upper_ascii()} "]))
    rows.add(searching(2, ["{word} {word}"]) + searching(2, ["{word}#"]))
  }

  for attempt in attempts_of(rows, ["/a,{title.join(" ")},{text.join("-")}"]) {
    letters = typed(attempt).trim().lower_ascii()
    if letters.contains("the") { continue }
    is_half_typed = letters.size <= 2
      and letters.bytes.all(byte => byte is 'a'..='z')
      and in_docs.any(word => word != letters and word.starts_with(letters))
      and not title.has(letters)
    expect attempt.outcome == if is_half_typed { :unfinished } else { :nothing }
  }
}
