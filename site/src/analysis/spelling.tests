import ./helpers { Crowd, NearWord, Typings, learn, log_from, near_words, pairs, phrase, search }
import ./phrasebook { Phrasebook }

test "two common words stay apart, however alike they look" {
  book = learn([("docker", 9), ("locker", 5), ("rocker", 4)])
  expect phrase(book, "locker") == "locker"
  expect phrase(book, "rocker") == "docker"
}

test "a word in the docs is never corrected, and corrects others" {
  book =
    learn([("docker", 50), ("locker", 1), ("certifcate", 2)], vocabulary: ["locker", "certificate"])
  expect phrase(book, "locker") == "locker"
  expect phrase(book, "certifcate") == "certificate"
}

test "one visitor can't make a slip usual by repeating it" {
  log = List.filled(9, search(0, "terrafrom"))
    + [2, 3].map(id => search(0, "terraform", visitor: id))
  expect phrase(Phrasebook(log, []), "terrafrom") == "terraform"
}

test "a word that was split is joined, but one missing space doesn't join a phrase" {
  book = learn([("rollback", 6), ("roll-back", 2), ("undo deploy", 5), ("undodeploy", 1)])
  expect phrase(book, "roll-back") == "rollback"
  expect phrase(book, "undo deploy") == "undo deploy"
}

test "a word and a number may be joined, and a version is whole though it starts another" {
  book = learn([("node18", 6), ("node 18", 1), ("upgrade 3.1", 1)], vocabulary: ["3.10", "3.1.2"])
  expect phrase(book, "node 18") == "node18"
  expect book.read("upgrade 3.1") == Wording { words: ["upgrade", "3.1"], progress: :finished }
}

test "a search that stops inside its last word is unfinished" {
  book = learn([("terraform plan", 8), ("terra", 1), ("terrafor", 1), ("terra plan", 1)])
  expect book.read("terra") == Wording { words: ["terraform"], progress: :completed_word }
  expect not book.read("terrafor").is_finished()
  expect book.read("terra plan") == Wording { words: ["terra", "plan"], progress: :finished }
  expect not book.read("how to").is_finished()
}

test "the start of a word in the docs is unfinished, however many stop there" {
  book = learn([("enviro", 30), ("secret", 30)], vocabulary: ["environment", "secrets"])
  expect book.read("enviro") == Wording { words: ["environment"], progress: :completed_word }
  expect book.read("secret") == Wording { words: ["secrets"], progress: :finished }
}

test "a word that visitors go on from is whole, though it starts a word in the docs" {
  book = learn([("clear cache", 2), ("clear", 1)], vocabulary: ["clearer"])
  expect book.read("clear") == Wording { words: ["clear"], progress: :finished }
}

test "whatever people type, a word in the docs is read as itself" (
  typings: Typings,
  in_docs: NearWord,
) {
  book = Phrasebook(log_from(typings), [near_words[in_docs]])
  for typed in typings {
    words = book.read(typed.words().join(" ")).words
    for i, word in typed.words() { expect word != near_words[in_docs] or words[i] == word }
  }
}

test "whatever people type, a plural in the docs is its singular if that's there too" (
  typings: Typings,
  in_docs: (NearWord, NearWord),
) {
  vocabulary: List<Text> = ["api", "cache", near_words[in_docs.0], near_words[in_docs.1]]
  book = Phrasebook(log_from(typings), vocabulary)
  for typed in typings {
    words = book.read(typed.words().join(" ")).words
    for i, word in typed.words() {
      expect not (words[i] is "apis" | "caches" and vocabulary.has(words[i]))
      if not vocabulary.has(word) { continue }
      expect words[i] == if word is "apis" | "caches" { word[..word.size - 1] } else { word }
    }
  }
}

type Cut = Int where 1 <= it <= 5

test "the start of a word is unfinished just when as many visitors typed the whole word" (
  cut: Cut,
  stopped: Crowd,
  went_on: Crowd,
) {
  start = "backup".first_bytes(cut)
  book = learn([(start, Int(stopped)), ("backup", Int(went_on))])
  expect book.read(start).is_finished() == (stopped > went_on)
}

test "a word in the docs weighs as much as four visitors" {
  expect phrase(learn([("locker", 3), ("docker", 2)], vocabulary: ["docker"]), "locker") == "docker"
  expect phrase(learn([("locker", 3), ("docker", 1)], vocabulary: ["docker"]), "locker") == "locker"
}

test "a plural gives way only to a singular that's twice as common" {
  expect phrase(learn([("window", 6), ("windows", 3)]), "windows") == "window"
  expect phrase(learn([("window", 5), ("windows", 3)]), "windows") == "windows"
}

test "a slip that could be either of two words is the commoner" {
  expect phrase(learn([("locker", 6), ("docker", 9), ("rocker", 1)]), "rocker") == "docker"
}

test "two words aren't joined into one that's only half-typed" {
  book = learn([("setupwizard", 9), ("setup", 1), ("set up", 1)])
  expect phrase(book, "set up") == "set up"
}

test "whatever is read as a plural in the docs is read as its singular" {
  book = learn(
    [
      ("certificates", 9), ("certifcates", 1), ("cert", 1), ("apps", 2), ("apsp", 1),
      ("previews", 1),
    ],
    vocabulary: pairs,
  )
  expect book.read("certifcates") == Wording { words: ["certificate"], progress: :finished }
  expect book.read("cert") == Wording { words: ["certificate"], progress: :completed_word }
  expect phrase(book, "apsp") == "app"
  expect phrase(book, "pre-views") == "preview"
}

test "a singular isn't half-typed, however many more type its plural" {
  expect learn([("apps", 20), ("app", 1)], vocabulary: pairs).read("app").is_finished()
}
