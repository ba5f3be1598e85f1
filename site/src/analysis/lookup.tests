test "the texts that start alike are found, and no others" {
  texts: List<Text> = ["a", "ab", "abc", "abé", "ac", "b", "é", "éa"]
  start = each("", "a", "ab", "aa", "abd", "c", "é", "ü")
  expect starting_with(start, texts) == texts.filter(text => text.starts_with(start))
}

test "a text is found from any slip in it, however long it is" {
  size = each(1, 2, 5, 39, 40, 41, 42, 45, 300)
  letters = List.filled_by(size, i => "{"abcdeéfg語hij".char_list()[i % 12]}")
  var neighbors = Neighbors()
  neighbors.add(letters.join(""), 7)
  for at in 0..size {
    (before, after) = (letters[..at].join(""), letters[at + 1..].join(""))
    expect neighbors.of("{before}{after}") == [7]
    expect neighbors.of("{before}x{after}") == [7]
    expect neighbors.of("{before}x{letters[at]}{after}") == [7]
    if at + 1 == size { continue }
    expect neighbors.of("{before}{letters[at + 1]}{letters[at]}{letters[at + 2..].join("")}") == [7]
  }

  expect neighbors.of("{letters.join("")}x") == [7]
  expect neighbors.of("xyz").is_empty()
}
