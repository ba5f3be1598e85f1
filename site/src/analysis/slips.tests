import ./words { words_in }

test "each kind of slip in a long word is one" {
  word = each("enviroment", "environmemt", "enviornment", "environnment")
  expect is_long_slip(word, "environment")
}

test "a short word, a number or two slips don't make a long slip" {
  expect not is_long_slip("ssh", "ssl")
  expect not is_long_slip("node18", "node16")
  expect not is_long_slip("enviromnet", "environment")
  expect not is_long_slip("cache", "cache")
  expect not is_long_slip("grosse", "größe") and is_long_slip("große", "größe")
}

fn is_slip(phrase: Str, usual: Str) -> Bool { has_short_slip(words_in(phrase), words_in(usual)) }

test is_slip {
  "corn", "cron"                => true
  "croon", "cron"               => true
  "pai key", "api key"          => true
  "new ai key", "new api key"   => true
  "apoi key", "api key"         => true
  "crn", "cron"                 => false
  "gist", "git"                 => false
  "ssh key", "ssl key"          => false
  "npm install", "pnpm install" => false
  "cli setup", "ci setup"       => false
  "e2c host", "ec2 host"        => false
  "aip kye", "api key"          => false
  "aip key", "api"              => false
  "api key", "api key"          => false
  "undo depoly", "undo deploy"  => false
}

type Letter = a | b | c

// Makes every slip, one at a time.
fn slips_of(word: [Letter]) -> List<List<Letter>> {
  var slips = List<List<Letter>>()
  for i in 0..=word.size {
    for letter in Letter.all {
      slips.push(word[..i] + [letter] + word[i..])
      if i < word.size { slips.push(word[..i] + [letter] + word[i + 1..]) }
    }

    if i < word.size { slips.push(word[..i] + word[i + 1..]) }
    if i + 1 < word.size {
      slips.push(word[..i] + [word[i + 1], word[i]] + word[i + 2..])
    }
  }

  slips
}

fn spell(word: [Letter]) -> Text { "words" + word.map(letter => "{letter.name}").join("") }

type ShortWord = List<Letter> where it.size <= 4

test "a long slip is just what one slip can make" (word: ShortWord, usual: ShortWord) {
  expect is_long_slip(spell(word), spell(usual)) == (word != usual and slips_of(usual).has(word))
}
