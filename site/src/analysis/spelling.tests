import ./helpers { Crowd, NearWord, Typings, learn, log_from, near_words, pairs, search }

fn phrase(speller: Speller, text: Str) -> Text { speller.read(text).phrase() }

test "case, punctuation, filler, plurals and typos are all one phrase" {
  variants: List<Str> = ["Undo  Deploy!", "how to undo a deploy", "undo deploys", "undo depoly"]
  speller = learn(variants.map(text => (text, 1)) + [("undo deploy", 4)])
  for text in variants {
    expect speller.read(text) == Wording { words: ["undo", "deploy"], progress: :finished }
  }
}

test "two common words stay apart, however alike they look" {
  speller = learn([("docker", 9), ("locker", 5), ("rocker", 4)])
  expect phrase(speller, "locker") == "locker"
  expect phrase(speller, "rocker") == "docker"
}

test "a word in the docs is never corrected, and corrects others" {
  speller =
    learn([("docker", 50), ("locker", 1), ("certifcate", 2)], vocabulary: ["locker", "certificate"])
  expect phrase(speller, "locker") == "locker"
  expect phrase(speller, "certifcate") == "certificate"
}

test "one visitor can't make a typo usual by repeating it" {
  log = List.filled(9, search(0, "terrafrom"))
    + [2, 3].map(id => search(0, "terraform", visitor: id))
  expect phrase(Speller(log, []), "terrafrom") == "terraform"
}

test "a word that was split is joined, but one missing space doesn't join a phrase" {
  speller = learn([("rollback", 6), ("roll-back", 2), ("undo deploy", 5), ("undodeploy", 1)])
  expect phrase(speller, "roll-back") == "rollback"
  expect phrase(speller, "undo deploy") == "undo deploy"
}

test "a word and a number may be joined, and a version is whole though it starts another" {
  speller =
    learn([("node18", 6), ("node 18", 1), ("upgrade 3.1", 1)], vocabulary: ["3.10", "3.1.2"])
  expect phrase(speller, "node 18") == "node18"
  expect speller.read("upgrade 3.1") == Wording { words: ["upgrade", "3.1"], progress: :finished }
}

test "a search that stops inside its last word is unfinished" {
  speller = learn([("terraform plan", 8), ("terra", 1), ("terrafor", 1), ("terra plan", 1)])
  expect speller.read("terra") == Wording { words: ["terraform"], progress: :completed_word }
  expect not speller.read("terrafor").is_finished()
  expect speller.read("terra plan") == Wording { words: ["terra", "plan"], progress: :finished }
  expect not speller.read("how to").is_finished()
}

test "the start of a word in the docs is unfinished, however many stop there" {
  speller = learn([("enviro", 30), ("secret", 30)], vocabulary: ["environment", "secrets"])
  expect speller.read("enviro") == Wording { words: ["environment"], progress: :completed_word }
  expect speller.read("secret") == Wording { words: ["secrets"], progress: :finished }
}

test "a word that visitors go on from is whole, though it starts a word in the docs" {
  speller = learn([("clear cache", 2), ("clear", 1)], vocabulary: ["clearer"])
  expect speller.read("clear") == Wording { words: ["clear"], progress: :finished }
}

test "a whole word is unfinished if nearly everyone goes on to the same phrase" {
  expect not learn([("api key", 15), ("api", 3)]).read("api").is_finished()
  expect learn([("api key", 14), ("api", 3)]).read("api").is_finished()
  expect not learn([("environment", 15), ("env", 3)], vocabulary: ["env"]).read("env").is_finished()
}

test "a slip in a short word is grouped with a phrase that's twice as common" {
  slip = each("aip key", "appi key", "ai key", "Ap keys")
  expect phrase(learn([("api key", 6), (slip, 3)]), slip) == "api key"
  expect phrase(learn([("api key", 5), ("key", 1), (slip, 3)]), slip) != "api key"
}

test "a short word that's common in one phrase doesn't correct another" {
  speller = learn([("api key", 9), ("ai model", 1), ("ai", 1)])
  expect phrase(speller, "ai model") == "ai model"
  expect phrase(speller, "ai") == "ai"
}

test "a short word in the docs is never corrected" {
  speller = learn([("api key", 9), ("ai key", 1)], vocabulary: ["ai"])
  expect phrase(speller, "ai key") == "ai key"
}

test "one visitor can't make a short slip usual by repeating it" {
  log = List.filled(9, search(0, "corn")) + [2, 3].map(id => search(0, "cron", visitor: id))
  expect phrase(Speller(log, []), "corn") == "cron"
}

test "a slip in a short word is never the usual spelling of a rarer one" {
  speller = learn([("cron", 8), ("corn", 4), ("conr", 1)])
  expect phrase(speller, "corn") == "cron"
  expect phrase(speller, "conr") == "conr"
}

test "whatever people type, a word in the docs is read as itself" (
  typings: Typings,
  in_docs: NearWord,
) {
  speller = Speller(log_from(typings), [near_words[in_docs]])
  for typed in typings {
    words = speller.read(typed.words().join(" ")).words
    for i, word in typed.words() { expect word != near_words[in_docs] or words[i] == word }
  }
}

test "whatever people type, a plural in the docs is its singular if that's there too" (
  typings: Typings,
  in_docs: (NearWord, NearWord),
) {
  vocabulary: List<Text> = ["api", "cache", near_words[in_docs.0], near_words[in_docs.1]]
  speller = Speller(log_from(typings), vocabulary)
  for typed in typings {
    words = speller.read(typed.words().join(" ")).words
    for i, word in typed.words() {
      expect not (words[i] is "apis" | "caches" and vocabulary.has(words[i]))
      if not vocabulary.has(word) { continue }
      expect words[i] == if word is "apis" | "caches" { word[..word.size - 1] } else { word }
    }
  }
}

test "the order of the log doesn't change how a search is read" (
  typings: Typings,
  in_docs: NearWord,
) {
  forwards = Speller(log_from(typings), [near_words[in_docs]])
  backwards = Speller(log_from(typings.reversed()), [near_words[in_docs]])
  for typed in typings {
    text = typed.words().join(" ")
    expect forwards.read(text) == backwards.read(text)
  }
}

type Cut = Int where 1 <= it <= 5

test "the start of a word is unfinished just when as many visitors typed the whole word" (
  cut: Cut,
  stopped: Crowd,
  went_on: Crowd,
) {
  start = "backup".first_bytes(cut)
  speller = learn([(start, Int(stopped)), ("backup", Int(went_on))])
  expect speller.read(start).is_finished() == (stopped > went_on)
}

test "a word in the docs weighs as much as four visitors" {
  expect phrase(learn([("locker", 3), ("docker", 2)], vocabulary: ["docker"]), "locker") == "docker"
  expect phrase(learn([("locker", 3), ("docker", 1)], vocabulary: ["docker"]), "locker") == "locker"
}

test "a plural gives way only to a singular that's twice as common" {
  expect phrase(learn([("window", 6), ("windows", 3)]), "windows") == "window"
  expect phrase(learn([("window", 5), ("windows", 3)]), "windows") == "windows"
}

test "a slip that could be either of two words is the commoner" {
  expect phrase(learn([("locker", 6), ("docker", 9), ("rocker", 1)]), "rocker") == "docker"
}

test "two words aren't joined into one that's only half-typed" {
  speller = learn([("setupwizard", 9), ("setup", 1), ("set up", 1)])
  expect phrase(speller, "set up") == "set up"
}

test "half-typed searches don't make a phrase usual, but a slip in one is still mended" {
  expect phrase(learn([("api ke", 9), ("aip key", 1)], vocabulary: ["key"]), "aip key") == "aip key"
  speller = learn([("api key", 9), ("aip key", 1), ("aip ke", 1)])
  expect speller.read("aip ke") == Wording { words: ["api", "key"], progress: :completed_word }
}

test "those who slip count towards the phrase that makes another an opening" {
  expect not learn([("api key", 14), ("aip key", 1), ("api", 3)]).read("api").is_finished()
}

// Three visitors search for `text`, and 50 for `popular`.
fn is_excused(text: Str, popular: Str) -> Bool {
  vocabulary: List<Text> = ["log", "logs", "c", "api", "environment", "setup"]

  // A slip is only a slip beside a commoner spelling.
  usual = [("staging environment", 100), ("logs", if text == "lgos" { 6 } else { 0 })]
  not learn([(text, 3), (popular, 50)] + usual, vocabulary: vocabulary).read(text).is_finished()
}

test is_excused {
  "API", "api key"                      => true
  "api?", "api key"                     => true
  "how to log", "login"                 => true
  "log", "how to login"                 => true
  "enviroment", "environment variables" => true
  "environment", "enviroment variables" => true
  "api for", "api for go"               => true
  "logs", "logs filter"                 => true
  "api for", "api key"                  => false
  "apis", "api key"                     => false
  "logs", "log filter"                  => false
  "lgos", "login"                       => false
  "log?", "login"                       => false
  "c++", "cache"                        => false
}

test "the last word of a common phrase isn't an opening" {
  expect learn([("api key", 15), ("key", 1)]).read("key").is_finished()
}

test "whatever is read as a plural in the docs is read as its singular" {
  speller = learn(
    [
      ("certificates", 9), ("certifcates", 1), ("cert", 1), ("apps", 2), ("apsp", 1),
      ("previews", 1),
    ],
    vocabulary: pairs,
  )
  expect speller.read("certifcates") == Wording { words: ["certificate"], progress: :finished }
  expect speller.read("cert") == Wording { words: ["certificate"], progress: :completed_word }
  expect phrase(speller, "apsp") == "app"
  expect phrase(speller, "pre-views") == "preview"
}

test "a singular isn't half-typed, however many more type its plural" {
  expect learn([("apps", 20), ("app", 1)], vocabulary: pairs).read("app").is_finished()
}

test "a search of over 300 characters keeps its spelling, and doesn't change another's" {
  size = each(300, 301)
  padded = ["undo depoly", "docker"].map(text => "{"¿".repeat(size - text.size)}{text}")
  speller = learn([("undo deploy", 4), (padded[0], 1), (padded[1], 4), ("docekr", 1)])
  expect phrase(speller, padded[0]) == if size == 300 { "undo deploy" } else { "undo depoly" }
  expect phrase(speller, "docekr") == if size == 300 { "docker" } else { "docekr" }
}
