// Finds the searches that look like whole words, but are only the start of what was meant: one or
// two letters, or the opening of a far commoner phrase.
import unicode
import ./lookup { starting_with }
import ./slips { is_one_slip_from }
import ./usage { Usage }
import ./wording { Wording }
import ./words { is_filler, words_in }

// Whole words are only an opening if this many times as many visitors go on to one longer phrase.
const opening_majority = 5

// The first one or two letters of each longer word in the docs. The log can't tell the "re" of
// "re-run" from "ci", so only a title makes a word of so few letters.
pub type FirstLetters { starts: Set<Text> }

pub fn FirstLetters.new(vocabulary: [Text], title_words: [Text]) -> FirstLetters {
  var starts = Set<Text>()
  for word in vocabulary {
    for size in 1..min(3, word.size) {
      if word[size - 1] is not 'a'..='z' { break }
      starts.add(word[..size])
    }
  }

  for word in title_words { _ = starts.swap_remove(word) }
  FirstLetters { starts }
}

// A search of only such letters is half a word, though the speller may take it for a whole one.
pub fn FirstLetters.judge(self, text: Str, take spelt: Wording) -> Wording {
  letters = unicode.trim(text).lower_ascii()
  if spelt.is_finished() and @starts.has(letters) {
    Wording { words: [letters], progress: :half_word }
  } else {
    spelt
  }
}

// The texts that are only the start of a far commoner phrase, as somebody typed it. Grouping alone
// would make "sign in" the start of "sign up", and "logs" the start of "login".
pub fn openings_in(
  wordings: Map<Text, Wording>,
  typed_by: Map<Text, Set<Int>>,
  usage: Usage,
) -> List<Text> {
  spellings = wordings.keys().group_by(text => wordings[text].words.join(" "))
  var visitors = Map<Text, Int>()
  for phrase, group in spellings {
    visitors[phrase] = Set.of(group.flat_map(text => typed_by[text].keys())).size
  }

  phrases = spellings.keys().filter(phrase => not phrase.is_empty()).sorted()
  phrases.flat_map(opening => {
    least = opening_majority * visitors[opening]
    commoner = starting_with(opening, phrases).filter(phrase => visitors[phrase] >= least)
    if commoner.is_empty() { return [] }
    longer = commoner
      .flat_map(phrase => spellings[phrase].map(text => as_typed(text, wordings[text], usage)))
      .sorted()

    spellings[opening].filter(text => {
      not starting_with(as_typed(text, wordings[text], usage), longer).is_empty()
    })
  })
}

// A text's words without slips or leading fillers. A space follows if its last word was ended, so
// that "c++" isn't the start of "cache".
fn as_typed(text: Str, meant: Wording, usage: Usage) -> Text {
  words = words_in(text)
  first = words.find_where(word => not is_filler(word)) else words.size
  mended = words[first..].map(word => without_slip(word, meant.words, usage)).join(" ")
  if text.char_list().last() is some(last) and unicode.is_word_char(last) {
    mended
  } else {
    "{mended} "
  }
}

// A plural isn't a slip for its singular, nor the other way round.
fn without_slip(word: Text, meant: [Text], usage: Usage) -> Text {
  forms = meant + meant.map(usual => "{usual}s")
  if is_filler(word) or usage.is_in_docs(word) or forms.has(word) or meant.has("{word}s") {
    return word
  }

  forms.first_where(form => is_one_slip_from(word, form)) else word
}
