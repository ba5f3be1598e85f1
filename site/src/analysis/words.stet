// Cuts what someone typed into words.
import unicode
import ./numbers { do_digits_meet, is_dot_in_number }

// These say nothing about a subject, so two searches don't have one in common by sharing them.
const filler_words: List<Text> = [
  "a", "an", "and", "as", "can", "do", "for", "how", "i", "in", "is", "my", "of", "on", "the", "to",
  "what", "with",
]

// The words of a text in lower case, without its punctuation. A number's dot is part of its word.
// An apostrophe doesn't end a word, unless that would join two numbers.
pub fn words_in(text: Str) -> List<Text> {
  letters = unicode.lower(text).char_list()
  var words = List<Text>(), word = ""
  for i, letter in letters {
    if unicode.is_word_char(letter)
        or (letter == '.' and is_dot_in_number(word, after(i, letters))) {
      word.push_char(letter)
    } else if letter is '\'' | '’' and not do_digits_meet(word, after(i, letters)) {
      continue
    } else if not word.is_empty() {
      words.push(replace(edit word, ""))
    }
  }

  if not word.is_empty() { words.push(word) }
  words
}

fn after(at: Int, letters: [Char]) -> Text {
  if letters.get(at + 1) is some(next) { "{next}" } else { "" }
}

pub fn is_filler(word: Str) -> Bool { filler_words.has(word) }

pub fn keywords_in(text: Str) -> List<Text> { words_in(text).filter(word => not is_filler(word)) }

// The site finds a page by keywords that each start one of its words.
pub spec fn would_find(keywords: [Text], page: [Text]) -> Bool {
  keywords.size > 0 and every keyword in keywords {
    any word in page { word.starts_with(keyword) }
  }
}

expect words_in("  Roll-back, NOW! ") == ["roll", "back", "now"]
expect words_in("Größe ändern") == ["größe", "ändern"]

expect words_in("See v3.0.1. Or 3.x, 1'000, 3..0 or a.py")
  == ["see", "v3.0.1", "or", "3", "x", "1", "000", "3", "0", "or", "a", "py"]

expect words_in("?!").is_empty()
expect keywords_in("How do I undo a deploy?") == ["undo", "deploy"]

test "an apostrophe never makes a word, wherever it is" {
  (text, at) = ("wont deploy", each(0..=11))
  expect words_in("{text[..at]}{each("'", "’")}{text[at..]}") == ["wont", "deploy"]
}
