import ./helpers { learn, pairs }

test "a search that found a page keeps its usual spelling only if the page has that" {
  book = learn([("terraform", 9), ("teammate", 2), ("setup", 5), ("set up", 1), ("te", 1)])
  expect read_as_found("te", ["team", "teammate"], book)
    == Wording { words: ["teammate"], progress: :completed_word }
  expect read_as_found("te", ["team", "terraform"], book).phrase() == "terraform"
  expect read_as_found("set up", ["set", "up", "upload"], book)
    == Wording { words: ["set", "up"], progress: :finished }
  expect read_as_found("set up", ["setup"], book).phrase() == "setup"
}

test "a search that's read by its page's words has the singular too" {
  book = learn([("ceremony", 9), ("cer", 1), ("setup", 5), ("set up apps", 1)], vocabulary: pairs)
  expect read_as_found("cer", ["certificates"], book)
    == Wording { words: ["certificate"], progress: :completed_word }
  expect read_as_found("set up apps", ["set", "up", "apps"], book)
    == Wording { words: ["set", "up", "app"], progress: :finished }
}
