// Cuts what someone typed into words.
import unicode

// These say nothing about a subject, so two searches don't have one in common by sharing them.
const filler_words: List<Text> = [
  "a", "an", "and", "as", "can", "do", "for", "how", "i", "in", "is", "my", "of", "on", "the", "to",
  "what", "with",
]

// The words of a text in lower case, without its punctuation. A dot between digits is part of a
// word. An apostrophe doesn't end one, unless it's between digits.
pub fn words_in(text: Str) -> List<Text> {
  letters = unicode.lower(text).char_list()
  var words = List<Text>(), word = ""
  for i, letter in letters {
    if unicode.is_word_char(letter) or (letter == '.' and is_in_number(word, letters.get(i + 1))) {
      word.push_char(letter)
    } else if letter is '\'' | '’' and not is_in_number(word, letters.get(i + 1)) {
      continue
    } else if not word.is_empty() {
      words.push(replace(edit word, ""))
    }
  }

  if not word.is_empty() { words.push(word) }
  words
}

fn is_in_number(before: Str, next: Char?) -> Bool {
  next is some(letter) and unicode.is_digit(letter) and ends_with_digit(before)
}

// Each run of digits in a word, with any dots between them.
pub fn numbers_in(word: Str) -> List<Str> {
  unicode
    .split_where(word, c => not unicode.is_digit(c) and c != '.')
    .filter(it => not it.is_empty())
}

pub fn starts_with_digit(text: Str) -> Bool {
  unicode.split_prefix_where(text, unicode.is_digit).0 != ""
}

pub fn ends_with_digit(text: Str) -> Bool {
  unicode.split_suffix_where(text, unicode.is_digit).1 != ""
}

pub fn is_filler(word: Str) -> Bool { filler_words.has(word) }

pub fn keywords_in(text: Str) -> List<Text> { words_in(text).filter(word => not is_filler(word)) }

// The site finds a page by keywords that each start one of its words.
pub spec fn would_find(keywords: [Text], page: [Text]) -> Bool {
  keywords.size > 0 and every keyword in keywords {
    any word in page { word.starts_with(keyword) }
  }
}

expect words_in("  Roll-back, NOW! ") == ["roll", "back", "now"]
expect words_in("Größe ändern") == ["größe", "ändern"]

expect words_in("See v3.0.1. Or 3.x, 1'000, 3..0 or a.py")
  == ["see", "v3.0.1", "or", "3", "x", "1", "000", "3", "0", "or", "a", "py"]

expect words_in("?!").is_empty()
expect keywords_in("How do I undo a deploy?") == ["undo", "deploy"]

test "an apostrophe never makes a word, wherever it is" {
  (text, at) = ("wont deploy", each(0..=11))
  expect words_in("{text[..at]}{each("'", "’")}{text[at..]}") == ["wont", "deploy"]
}
