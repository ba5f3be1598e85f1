// Learns the usual spelling of each word. It has no dictionary, and goes by the log and the docs.
import ./lookup { Neighbors, starting_with }
import ./numbers { do_digits_meet, is_dotted_number }
import ./slips { is_long_slip }
import ./usage { Usage }
import ./wording { Wording }
import ./words { is_filler, words_in }

type Reading = itself | variant_of(Text) | start_of(Text)

// `readings` has only the words that aren't read as themselves.
pub type Speller { pub readonly usage: Usage, readings: Map<Text, Reading> }

pub fn Speller.new(take usage: Usage) -> Speller {
  // Commoner words are read first, so a rare slip is never the usual spelling of a rarer one. Of
  // two that tie, the longer is first, since the other may be half of it.
  words = usage.words()
    .filter(word => not is_filler(word))
    .sorted_by(word => (-usage.weight(word), -word.size, word[..]))

  var usual_words = UsualWords { sorted: words.sorted() }, readings = Map<Text, Reading>()
  for word in words {
    if usage.is_in_docs(word) { usual_words.add(word) }
  }

  for word in words {
    if usage.is_in_docs(word) { continue }
    reading = read_word(word, usual_words, usage)
    if reading is :itself { usual_words.add(word) } else { readings[word] = reading }
  }

  Speller { usage, readings }
}

// Each of `usual_words` is in the docs, or at least as common as `word`.
fn read_word(word: Str, usual_words: UsualWords, usage: Usage) -> Reading {
  // Half a word must never be a failure, so the whole one needs no majority. The site finds a page
  // by the start of any of its words, however many people stop there.
  longer = if is_dotted_number(word) { [] } else { usual_words.longer_than(word) }

  plural = "{word}s"
  if longer.has(plural) { return :variant_of(plural) }
  if word.strip_suffix("s") is some(one) and usual_words.has(one) and usage.outweighs(one, word) {
    return :variant_of(one)
  }

  if not usage.is_whole(word) and usage.commonest(longer) is some(meant) { return :start_of(meant) }

  near = usual_words.near(word)
    .filter(usual => usage.outweighs(usual, word) and is_long_slip(word, usual))
  if usage.commonest(near) is some(meant) { :variant_of(meant) } else { :itself }
}

// A text's keywords, each in its usual spelling.
pub fn Speller.spell(self, text: Str) -> Wording {
  var words = List<Text>(), is_completed = false
  typed = @with_halves_joined(words_in(text))
  for i, word in typed {
    if is_filler(word) { continue }
    match @readings.get(word) else Reading.itself {
      // Only the last word can be half-typed, since the visitor went on from the others.
      :start_of(usual) if i == typed.size - 1 => {
        words.push(@usage.singular(usual))
        is_completed = true
      }
      :variant_of(usual) => words.push(@usage.singular(usual))
      else => words.push(@usage.singular(word))
    }
  }

  if is_completed {
    Wording { words, progress: :completed_word }
  } else {
    Wording.of_whole_words(words)
  }
}

// Reads "roll back" as "rollback", if that's at least as common as one of its halves.
fn Speller.with_halves_joined(self, words: [Text]) -> List<Text> {
  var joined = List<Text>()
  for word in words {
    if edit joined.last() is some(half) and @is_one_word(half, word) {
      half.add(word)
    } else {
      joined.push(word)
    }
  }

  joined
}

fn Speller.is_one_word(self, first: Str, second: Str) -> Bool {
  whole = first + second
  @usage.has(whole)
    and not do_digits_meet(first, second)
    and not @readings.has(whole)
    and @usage.weight(whole) >= min(@usage.weight(first), @usage.weight(second))
}

// The words that others may be read as. They're numbered as they're added, and the first wins a
// tie.
type UsualWords {
  // Every word, usual or not, in alphabetical order.
  sorted: List<Text>,
  words: List<Text> = [],
  numbers: Map<Text, Int> = Map(),
  neighbors: Neighbors = Neighbors(),
}

fn UsualWords.add(edit self, word: Text) {
  @numbers[word] = @words.size
  @neighbors.add(word, @words.size)
  @words.push(word)
}

fn UsualWords.has(self, word: Str) -> Bool { @numbers.has(word) }

fn UsualWords.longer_than(self, start: Str) -> List<Text> {
  numbers = starting_with(start, @sorted).filter_map(word => @numbers.get(word))
  numbers.sorted().map(number => @words[number])
}

fn UsualWords.near(self, word: Str) -> List<Text> {
  @neighbors.of(word).map(number => @words[number])
}
