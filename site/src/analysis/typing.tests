import ./helpers { returns, search, stays }

fn folds(first: Search, next: Search) -> Bool { is_still_typing(first, next, Settings {}) }

test "half a word is half-typed even after a long think" {
  expect folds(search(0, "Enviro"), search(1, "environment"))
  expect folds(search(0, "enviro"), search(300, "Environment"))
  expect not folds(search(0, "enviro"), search(301, "environment"))
}

test "a whole word is half-typed only if more follows soon" {
  expect folds(search(0, "undo"), search(5, "undo deploy"))
  expect not folds(search(0, "undo"), search(6, "undo deploy"))
  expect not folds(search(0, "undo "), search(6, "undo deploy"))
}

test "half a word with others after it is half-typed, but a slip or a whole word isn't" {
  expect folds(search(0, "rev deploy"), search(300, "Revert deploy"))
  expect not folds(search(0, "rev deploy"), search(301, "revert deploy"))
  expect not folds(search(0, "rev deploy"), search(9, "revert release"))
  expect not folds(search(0, "revrt deploy"), search(9, "revert deploy"))
  expect not folds(search(0, "undo deploy"), search(9, "undo bad deploy"))
}

test "what passes by while backspacing is half-typed" {
  expect folds(search(0, "undo"), search(1, "ro"))
  expect not folds(search(0, "undo"), search(2, "ro"))
}

test "a peek at a page doesn't finish the typing, but a success does" {
  expect folds(search(0, "cac", clicks: returns(:ci, 4s)), search(6, "cache"))
  expect not folds(search(0, "cac", clicks: stays(:ci)), search(1, "cache"))
  expect not folds(search(0, "cache", clicks: returns(:ci, 4s)), search(5, "purge"))
}

test "nobody finishes another visitor's word, or one from another version" {
  expect not folds(search(0, "cac"), search(1, "cache", visitor: 2))
  expect not folds(search(0, "cac"), search(1, "cache", version: :v2_8))
}

test "a number is one word, on either side of its dot" {
  expect folds(search(0, each("tls 1", "tls 1.")), search(300, "tls 1.3"))
  expect not folds(search(0, each("app", "app.")), search(6, "app.py"))
  expect not folds(search(0, "tls 3.1"), search(6, "tls 30.1"))
}
