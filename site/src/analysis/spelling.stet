// Groups the spellings of a phrase. It has no dictionary, and learns from the log and the docs.
import ./searches { Search }
import ./typos { is_typo_of }
import ./words { is_filler, words_in }

// A word gives way only to one that's at least this many times as common.
const majority = 2

// A word in the docs counts as if this many more visitors had typed it.
const docs_weight = 4

type Reading = itself | variant_of(Text) | start_of(Text)

// `readings` has only the words that aren't read as themselves.
pub type Speller { weights: Map<Text, Int>, readings: Map<Text, Reading> }

// A search's keywords in their usual spelling. It's unfinished if it stops in the middle of one.
pub data Wording { words: List<Text>, is_finished: Bool }

pub fn Speller.new(searches: [Search], vocabulary: [Text]) -> Speller {
  known = Set.of(vocabulary)
  weights = weigh_words(searches, known)

  // Commoner words are read first, so a rare typo is never the usual spelling of a rarer one.
  words = weights.keys().sorted_by(word => (-weights[word], word[..]))
  var readings = Map<Text, Reading>()
  var usual_words = words.filter(word => known.has(word) and not is_filler(word))
  for word in words {
    if known.has(word) or is_filler(word) { continue }
    reading = read_word(word, usual_words, weights, known)
    if reading is :itself { usual_words.push(word) } else { readings[word] = reading }
  }

  Speller { weights, readings }
}

// Counts visitors and not searches, so that one person can't make a typo usual by repeating it.
fn weigh_words(searches: [Search], known: Set<Text>) -> Map<Text, Int> {
  var weights = Map<Text, Int>(), seen = Set<(Int, Text)>()
  for word in known { weights[word] = docs_weight }
  for search in searches {
    for word in words_in(search.text) {
      if seen.add((search.visitor, word)) { weights.increment(word) }
    }
  }

  weights
}

fn read_word(word: Str, usual_words: [Text], weights: Map<Text, Int>, known: Set<Text>) -> Reading {
  least_weight = majority * weights[word]
  common = usual_words.filter(usual => weights[usual] >= least_weight)

  // The site finds a page by the start of any of its words, however many people stop there.
  longer = usual_words.filter(usual => {
    usual.starts_with(word) and (known.has(usual) or weights[usual] >= least_weight)
  })

  plural = "{word}s"
  if longer.has(plural) { return :variant_of(plural) }
  if word.strip_suffix("s") is some(one) and common.has(one) { return :variant_of(one) }
  if longer.max_by(usual => weights[usual]) is some(whole) { return :start_of(whole) }

  near = common.filter(usual => is_typo_of(word, usual))
  if near.max_by(usual => weights[usual]) is some(meant) { :variant_of(meant) } else { :itself }
}

pub fn Speller.read(self, text: Str) -> Wording {
  var words = List<Text>(), is_finished = false
  for word in @with_halves_joined(words_in(text)) {
    if is_filler(word) { continue }
    reading = @readings.get(word) else Reading.itself
    is_finished = reading is not :start_of(_)
    words.push(match reading {
      :itself => word
      :variant_of(usual) | :start_of(usual) => usual
    })
  }

  Wording { words, is_finished }
}

// Reads "roll back" as "rollback", if that's at least as common as one of its halves.
fn Speller.with_halves_joined(self, words: [Text]) -> List<Text> {
  var joined = List<Text>()
  for word in words {
    if edit joined.last() is some(half) and @is_one_word(half, word) {
      half.add(word)
    } else {
      joined.push(word)
    }
  }

  joined
}

fn Speller.is_one_word(self, first: Str, second: Str) -> Bool {
  whole = first + second
  weight = @weights.get(whole) else return false
  not @readings.has(whole)
    and weight >= min(@weights.get(first) else 0, @weights.get(second) else 0)
}
