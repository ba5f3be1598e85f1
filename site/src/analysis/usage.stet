// How common each word is, in the log and the docs. With no dictionary, that's all that spelling
// has to go on.
import ./words { words_in }

// A slip gives way only to a word or a phrase that's at least this many times as common.
pub const majority = 2

// A word in the docs counts as if this many more visitors had typed it.
const docs_weight = 4

// A word is whole once this many visitors have typed another after it.
const visitors_for_whole_word = 2

// It counts visitors and not searches, so that one person can't make a slip usual by repeating it.
type Uses { is_in_docs: Bool = false, typed_by: Set<Int> = Set(), continued_by: Set<Int> = Set() }

pub type Usage { uses: Map<Text, Uses> }

// `typed_by` has the visitors who searched for each text.
pub fn Usage.new(typed_by: Map<Text, Set<Int>>, vocabulary: [Text]) -> Usage {
  var uses = Map.of(vocabulary, word => (word, Uses { is_in_docs: true }))
  for text, visitors in typed_by {
    words = words_in(text)
    for i, word in words {
      edit of_word = uses.get_or_insert(word, Uses {})
      of_word.typed_by.add_all(visitors)
      if i < words.size - 1 { of_word.continued_by.add_all(visitors) }
    }
  }

  Usage { uses }
}

pub fn Usage.words(self) -> List<Text> { @uses.keys() }

pub fn Usage.has(self, word: Str) -> Bool { @uses.has(word) }

pub fn Usage.is_in_docs(self, word: Str) -> Bool {
  @uses.get(word) is some(uses) and uses.is_in_docs
}

pub fn Usage.is_whole(self, word: Str) -> Bool {
  @uses.get(word) is some(uses) and uses.continued_by.size >= visitors_for_whole_word
}

pub fn Usage.weight(self, word: Str) -> Int {
  uses = @uses.get(word) else return 0
  uses.typed_by.size + if uses.is_in_docs { docs_weight } else { 0 }
}

pub fn Usage.outweighs(self, usual: Str, word: Str) -> Bool {
  @weight(usual) >= majority * @weight(word)
}

// The first wins a tie.
pub fn Usage.commonest(self, words: [Text]) -> Text? { words.max_by(word => @weight(word)) }

// A plural in the docs is read as its singular, if that's there too.
pub fn Usage.singular(self, word: Str) -> Text {
  claim word.starts_with(result)

  one = word.strip_suffix("s") else return word
  if @is_in_docs(word) and @is_in_docs(one) { one } else { word }
}
