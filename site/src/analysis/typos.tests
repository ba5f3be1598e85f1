test "each kind of slip is a typo" {
  word = each("enviroment", "environmemt", "enviornment", "environnment")
  expect is_typo_of(word, "environment")
}

test "short words, numbers and two slips are not typos" {
  expect not is_typo_of("ssh", "ssl")
  expect not is_typo_of("node18", "node16")
  expect not is_typo_of("enviromnet", "environment")
  expect not is_typo_of("cache", "cache")
  expect not is_typo_of("grosse", "größe") and is_typo_of("große", "größe")
}

type Letter = a | b | c

// Makes every slip, one at a time.
fn slips_of(word: [Letter]) -> List<List<Letter>> {
  var slips = List<List<Letter>>()
  for i in 0..=word.size {
    for letter in Letter.all {
      slips.push(word[..i] + [letter] + word[i..])
      if i < word.size { slips.push(word[..i] + [letter] + word[i + 1..]) }
    }

    if i < word.size { slips.push(word[..i] + word[i + 1..]) }
    if i + 1 < word.size {
      slips.push(word[..i] + [word[i + 1], word[i]] + word[i + 2..])
    }
  }

  slips
}

fn spell(word: [Letter]) -> Text { "words" + word.map(letter => "{letter.name}").join("") }

type ShortWord = List<Letter> where it.size <= 4

test "a typo is just what one slip can make" (word: ShortWord, usual: ShortWord) {
  expect is_typo_of(spell(word), spell(usual)) == (word != usual and slips_of(usual).has(word))
}
