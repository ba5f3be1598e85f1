// Groups the spellings of a phrase. It has no dictionary, and learns from the log and the docs.
import unicode
import ./lookup { Neighbors, starting_with }
import ./searches { Search }
import ./typos { has_short_slip, is_one_slip_from, is_short, is_typo_of }
import ./usage { Usage, majority }
import ./wording { Wording }
import ./words { ends_with_digit, is_filler, keywords_in, starts_with_digit, words_in }

// Whole words are only an opening if this many times as many visitors go on to one longer phrase.
const opening_majority = 5

// A search of more characters than this was pasted. Its spelling is left alone, and teaches
// nothing.
const longest_spelt = 300

type Reading = itself | variant_of(Text) | start_of(Text)

// `readings` has only the words that aren't read as themselves.
pub type Speller {
  pub readonly usage: Usage,
  // A search of only these letters is half-typed, even if they stand alone somewhere in the docs.
  first_letters: Set<Text>,
  readings: Map<Text, Reading> = Map(),
  // The usual words of each phrase that has a slip in a short word.
  mended: Map<List<Text>, List<Text>> = Map(),
  // How each text in the log is read, since most come up many times.
  known: Map<Text, Wording> = Map(),
}

// The words that others may be read as. They're numbered as they're added, and the first wins a
// tie.
type UsualWords {
  // Every word, usual or not, in alphabetical order.
  sorted: List<Text>,
  words: List<Text> = [],
  numbers: Map<Text, Int> = Map(),
  neighbors: Neighbors = Neighbors(),
}

fn UsualWords.add(edit self, word: Text) {
  @numbers[word] = @words.size
  @neighbors.add(word, @words.size)
  @words.push(word)
}

fn UsualWords.has(self, word: Str) -> Bool { @numbers.has(word) }

fn UsualWords.longer_than(self, start: Str) -> List<Text> {
  numbers = starting_with(start, @sorted).filter_map(word => @numbers.get(word))
  numbers.sorted().map(number => @words[number])
}

fn UsualWords.near(self, word: Str) -> List<Text> {
  @neighbors.of(word).map(number => @words[number])
}

pub fn Speller.new(searches: [Search], vocabulary: [Text], title_words: [Text] = []) -> Speller {
  var texts = Map<Text, Set<Int>>()
  for search in searches {
    if not is_pasted(search.text) { texts.get_or_insert(search.text, Set()).add(search.visitor) }
  }

  var speller = Speller {
    usage: Usage(texts, vocabulary),
    first_letters: first_letters_in(vocabulary, title_words),
  }

  words = speller.usage.words()
    .filter(word => not is_filler(word))
    .sorted_by(word => (-speller.usage.weight(word), -word.size, word[..]))

  // Commoner words are read first, so a rare typo is never the usual spelling of a rarer one. Of
  // two that tie, the longer is first, since the other may be half of it.
  var usual_words = UsualWords { sorted: words.sorted() }
  for word in words {
    if speller.usage.is_in_docs(word) { usual_words.add(word) }
  }

  for word in words {
    if speller.usage.is_in_docs(word) { continue }
    reading = speller.read_word(word, usual_words)
    if reading is :itself { usual_words.add(word) } else { speller.readings[word] = reading }
  }

  var known = Map.of(texts.keys(), text => (text, speller.read(text)))
  var wordings = Map<Wording, Set<Int>>()
  for text, visitors in texts { wordings.get_or_insert(known[text], Set()).add_all(visitors) }

  // Only the texts with a short slip have to be read again.
  speller.mended = speller.short_slips_in(wordings)
  for text, _ in texts {
    if speller.mended.has(known[text].words) { known[text] = speller.read(text) }
  }

  speller.known = known
  for text in speller.openings_in(texts) {
    if speller.known[text].is_finished() { speller.known[text].progress = :unfinished }
  }

  speller
}

fn is_pasted(text: Str) -> Bool { text.char_count() > longest_spelt }

// The log can't tell the "re" of "re-run" from "ci", so only a title makes a word of so few
// letters.
fn first_letters_in(vocabulary: [Text], title_words: [Text]) -> Set<Text> {
  var starts = Set<Text>()
  for word in vocabulary {
    for size in 1..min(3, word.size) {
      if word[size - 1] is not 'a'..='z' { break }
      starts.add(word[..size])
    }
  }

  for word in title_words { _ = starts.swap_remove(word) }
  starts
}

// A short word says too little by itself, so it's judged by how common its whole phrase is.
fn Speller.short_slips_in(self, wordings: Map<Wording, Set<Int>>) -> Map<List<Text>, List<Text>> {
  finished = wordings.keys()
    .filter(wording => wording.is_finished())
    .sorted_by(wording => (-wordings[wording].size, wording.words[..]))

  var usual_spellings = List<(List<Text>, Wording)>(), mended = Map<List<Text>, List<Text>>()
  var neighbors = Neighbors()
  for wording in finished {
    meant = neighbors.of(wording.phrase()).first_where(at => {
      (spelling, usual) = usual_spellings[at]
      wordings[usual].size >= majority * wordings[wording].size
        and has_short_slip(wording.words, spelling)
        and @keeps_words_of_docs(wording.words, usual.words)
    })

    if meant is some(at) {
      mended[wording.words] = usual_spellings[at].1.words
    } else if wordings[wording].size >= majority {
      for spelling in @with_plurals(wording.words) {
        neighbors.add(spelling.join(" "), usual_spellings.size)
        usual_spellings.push((spelling, wording))
      }
    }
  }

  mended
}

// A phrase, and each spelling of it with a short plural from the docs, since "apsp" is a slip for
// "apps".
fn Speller.with_plurals(self, words: List<Text>) -> List<List<Text>> {
  var spellings: List<List<Text>> = [words]
  for i, word in words {
    plural = "{word}s"
    if is_short(plural) and @usage.singular(plural) == word {
      spellings.push(words[..i] + [plural] + words[i + 1..])
    }
  }

  spellings
}

fn Speller.keeps_words_of_docs(self, words: [Text], usual: [Text]) -> Bool {
  every i, word in words { word == usual[i] or not @usage.is_in_docs(word) }
}

// The texts that are only the start of a far commoner phrase, as somebody typed it. Grouping alone
// would make "sign in" the start of "sign up", and "logs" the start of "login".
fn Speller.openings_in(self, texts: Map<Text, Set<Int>>) -> List<Text> {
  spellings = texts.keys().group_by(text => @known[text].words.join(" "))
  var typed_by = Map<Text, Int>()
  for phrase, group in spellings {
    typed_by[phrase] = Set.of(group.flat_map(text => texts[text].keys())).size
  }

  phrases = spellings.keys().filter(phrase => not phrase.is_empty()).sorted()
  phrases.flat_map(opening => {
    least = opening_majority * typed_by[opening]
    commoner = starting_with(opening, phrases).filter(phrase => typed_by[phrase] >= least)
    if commoner.is_empty() { return [] }
    longer = commoner.flat_map(phrase => spellings[phrase].map(text => @as_typed(text))).sorted()
    spellings[opening].filter(text => not starting_with(@as_typed(text), longer).is_empty())
  })
}

// A text's words without slips or leading fillers. A space follows if its last word was ended, so
// that "c++" isn't the start of "cache".
fn Speller.as_typed(self, text: Str) -> Text {
  (words, meant) = (words_in(text), @known[text].words)
  first = words.find_where(word => not is_filler(word)) else words.size
  mended = words[first..].map(word => @without_slip(word, meant)).join(" ")
  if text.char_list().last() is some(last) and unicode.is_word_char(last) {
    mended
  } else {
    "{mended} "
  }
}

// A plural isn't a slip for its singular, nor the other way round.
fn Speller.without_slip(self, word: Text, meant: [Text]) -> Text {
  forms = meant + meant.map(usual => "{usual}s")
  if is_filler(word) or @usage.is_in_docs(word) or forms.has(word) or meant.has("{word}s") {
    return word
  }

  forms.first_where(form => is_one_slip_from(word, form)) else word
}

// Each of `usual_words` is in the docs, or at least as common as `word`.
fn Speller.read_word(self, word: Str, usual_words: UsualWords) -> Reading {
  // Half a word must never be a failure, so the whole one needs no majority. The site finds a page
  // by the start of any of its words, however many people stop there. But "3.1" isn't half of
  // "3.10".
  longer = if word.has('.') and ends_with_digit(word) { [] } else { usual_words.longer_than(word) }

  plural = "{word}s"
  if longer.has(plural) { return :variant_of(plural) }
  if word.strip_suffix("s") is some(one) and usual_words.has(one) and @usage.outweighs(one, word) {
    return :variant_of(one)
  }

  is_whole = @usage.is_whole(word)
  if not is_whole and @usage.commonest(longer) is some(meant) { return :start_of(meant) }

  near = usual_words.near(word)
    .filter(usual => @usage.outweighs(usual, word) and is_typo_of(word, usual))
  if @usage.commonest(near) is some(meant) { :variant_of(meant) } else { :itself }
}

pub fn Speller.read(self, text: Str) -> Wording {
  if @known.get(text) is some(wording) { return wording }
  if is_pasted(text) { return Wording.of_whole_words(keywords_in(text)) }

  is_first_letters = @first_letters.has(unicode.trim(text).lower_ascii())
  var words = List<Text>(), is_completed = false
  typed = @with_halves_joined(words_in(text))
  for i, word in typed {
    if is_filler(word) { continue }
    match @readings.get(word) else Reading.itself {
      // Only the last word can be half-typed, since the visitor went on from the others.
      :start_of(usual) if i == typed.size - 1 => {
        words.push(usual)
        is_completed = true
      }
      _ if is_first_letters => return Wording { words: [word], progress: :half_word }
      :variant_of(usual) => words.push(usual)
      else => words.push(word)
    }
  }

  words = words.map(word => @usage.singular(word))
  if @mended.get(words) is some(usual) { words = usual }
  if is_completed {
    Wording { words, progress: :completed_word }
  } else {
    Wording.of_whole_words(words)
  }
}

// Reads "roll back" as "rollback", if that's at least as common as one of its halves.
fn Speller.with_halves_joined(self, words: [Text]) -> List<Text> {
  var joined = List<Text>()
  for word in words {
    if edit joined.last() is some(half) and @is_one_word(half, word) {
      half.add(word)
    } else {
      joined.push(word)
    }
  }

  joined
}

fn Speller.is_one_word(self, first: Str, second: Str) -> Bool {
  whole = first + second
  @usage.has(whole)
    and not (ends_with_digit(first) and starts_with_digit(second))
    and not @readings.has(whole)
    and @usage.weight(whole) >= min(@usage.weight(first), @usage.weight(second))
}
