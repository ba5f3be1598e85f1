import ./helpers { learn, phrase, search }
import ./phrasebook { Phrasebook }

test "a slip in a short word is grouped with a phrase that's twice as common" {
  slip = each("aip key", "appi key", "ai key", "Ap keys")
  expect phrase(learn([("api key", 6), (slip, 3)]), slip) == "api key"
  expect phrase(learn([("api key", 5), ("key", 1), (slip, 3)]), slip) != "api key"
}

test "a short word that's common in one phrase doesn't correct another" {
  book = learn([("api key", 9), ("ai model", 1), ("ai", 1)])
  expect phrase(book, "ai model") == "ai model"
  expect phrase(book, "ai") == "ai"
}

test "a short word in the docs is never corrected" {
  book = learn([("api key", 9), ("ai key", 1)], vocabulary: ["ai"])
  expect phrase(book, "ai key") == "ai key"
}

test "one visitor can't make a short slip usual by repeating it" {
  log = List.filled(9, search(0, "corn")) + [2, 3].map(id => search(0, "cron", visitor: id))
  expect phrase(Phrasebook(log, []), "corn") == "cron"
}

test "a slip in a short word is never the usual spelling of a rarer one" {
  book = learn([("cron", 8), ("corn", 4), ("conr", 1)])
  expect phrase(book, "corn") == "cron"
  expect phrase(book, "conr") == "conr"
}

test "half-typed searches don't make a phrase usual, but a slip in one is still mended" {
  expect phrase(learn([("api ke", 9), ("aip key", 1)], vocabulary: ["key"]), "aip key") == "aip key"
  book = learn([("api key", 9), ("aip key", 1), ("aip ke", 1)])
  expect book.read("aip ke") == Wording { words: ["api", "key"], progress: :completed_word }
}
