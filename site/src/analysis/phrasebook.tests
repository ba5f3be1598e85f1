import ./helpers { NearWord, Typings, learn, log_from, near_words, phrase }

test "case, punctuation, filler, plurals and slips are all one phrase" {
  variants: List<Str> = ["Undo  Deploy!", "how to undo a deploy", "undo deploys", "undo depoly"]
  book = learn(variants.map(text => (text, 1)) + [("undo deploy", 4)])
  for text in variants {
    expect book.read(text) == Wording { words: ["undo", "deploy"], progress: :finished }
  }
}

test "the order of the log doesn't change how a search is read" (
  typings: Typings,
  in_docs: NearWord,
) {
  forwards = Phrasebook(log_from(typings), [near_words[in_docs]])
  backwards = Phrasebook(log_from(typings.reversed()), [near_words[in_docs]])
  for typed in typings {
    text = typed.words().join(" ")
    expect forwards.read(text) == backwards.read(text)
  }
}

test "a search of over 300 characters keeps its spelling, and doesn't change another's" {
  size = each(300, 301)
  padded = ["undo depoly", "docker"].map(text => "{"¿".repeat(size - text.size)}{text}")
  book = learn([("undo deploy", 4), (padded[0], 1), (padded[1], 4), ("docekr", 1)])
  expect phrase(book, padded[0]) == if size == 300 { "undo deploy" } else { "undo depoly" }
  expect phrase(book, "docekr") == if size == 300 { "docker" } else { "docekr" }
}
