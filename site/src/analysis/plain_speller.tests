// A slow model of how searches are read, which compares every word and phrase with every other. It
// has its own figures, and shares only the cutting into words and what counts as a slip.
import random
import ./helpers { NearWord, Seed, Typings, log_from, near_words, search }
import ./phrasebook { Phrasebook }
import ./searches { Search }
import ./slips { has_short_slip, is_one_slip_from, is_long_slip }
import ./wording { Progress, Wording }
import ./words { is_filler, words_in }

test "the speller reads every search as a plain model does" (
  typings: Typings,
  in_docs: (NearWord, NearWord),
) {
  expect_as_model(log_from(typings), [near_words[in_docs.0], near_words[in_docs.1]])
}

test "it does so too among hundreds of words that are much alike" (seed: Seed) {
  var rng = random.new(seed), words = List<Text>(), log = List<Search>()
  for _ in 0..120 {
    var word = ""
    for _ in 0..rng.between(2, 6) { word.add(["a", "é", "s"][rng.below(3)]) }
    words.push(word)
  }

  for _ in 0..100 {
    text = if rng.chance(0.5) {
      words[rng.below(120)]
    } else {
      "{words[rng.below(120)]} {words[rng.below(3)]}"
    }

    for _ in 0..[1, 1, 2, 6][rng.below(4)] { log.push(search(0, text, visitor: rng.below(40))) }
  }

  expect_as_model(log, words[..20])
}

fn expect_as_model(log: [Search], vocabulary: [Text]) {
  book = Phrasebook(log, vocabulary)
  for text, wording in plain_speller(log, vocabulary) { expect book.read(text) == wording }
}

type Meaning = itself | variant_of(Text) | start_of(Text)

type Model {
  vocabulary: List<Text>,
  typed_by: Map<Text, Set<Int>> = Map(),
  continued_by: Map<Text, Set<Int>> = Map(),
  meanings: Map<Text, Meaning> = Map(),
  mended: Map<List<Text>, List<Text>> = Map(),
}

// How each text of the log is read. No page has a title, and nothing is long enough to be pasted.
fn plain_speller(log: [Search], vocabulary: [Text]) -> Map<Text, Wording> {
  var model = Model { vocabulary }
  for it in log {
    words = words_in(it.text)
    for i, word in words {
      model.typed_by.get_or_insert(word, Set()).add(it.visitor)
      if i < words.size - 1 {
        model.continued_by.get_or_insert(word, Set()).add(it.visitor)
      }
    }
  }

  words = Set.of(vocabulary + model.typed_by.keys())
    .keys()
    .filter(word => not is_filler(word))
    .sorted_by(word => (-model.weight(word), -word.size, word[..]))

  var usual_words = words.filter(word => vocabulary.has(word))
  for word in words {
    if vocabulary.has(word) { continue }
    meaning = model.meaning_of(word, usual_words)
    if meaning is :itself { usual_words.push(word) } else { model.meanings[word] = meaning }
  }

  model.mended = model.short_slips(log)
  var wordings = Map.of(log, it => (it.text, model.read(it.text)))
  for text in model.openings(log, wordings) {
    if wordings[text].progress == :finished { wordings[text].progress = :unfinished }
  }

  wordings
}

fn Model.weight(self, word: Str) -> Int {
  (@typed_by.get(word)?.size else 0) + if @vocabulary.has(word) { 4 } else { 0 }
}

fn Model.singular(self, word: Text) -> Text {
  one = word.strip_suffix("s") else return word
  if @vocabulary.has(word) and @vocabulary.has(one) { one } else { word }
}

fn Model.meaning_of(self, word: Str, usual_words: [Text]) -> Meaning {
  is_version = word.has('.') and word[word.size - 1].is_digit()
  longer = usual_words.filter(usual => usual.starts_with(word) and not is_version)
  commoner = usual_words.filter(usual => @weight(usual) >= 2 * @weight(word))

  plural = "{word}s"
  if longer.has(plural) { return :variant_of(plural) }
  if word.strip_suffix("s") is some(one) and commoner.has(one) { return :variant_of(one) }

  is_whole = (@continued_by.get(word)?.size else 0) >= 2
  if not is_whole and longer.max_by(usual => @weight(usual)) is some(meant) {
    return :start_of(meant)
  }

  near = commoner.filter(usual => is_long_slip(word, usual))
  if near.max_by(usual => @weight(usual)) is some(meant) { :variant_of(meant) } else { :itself }
}

fn Model.joined(self, text: Str) -> List<Text> {
  var words = List<Text>()
  for word in words_in(text) {
    if edit words.last() is some(half) and @are_halves(half, word) {
      half.add(word)
    } else {
      words.push(word)
    }
  }

  words
}

fn Model.are_halves(self, first: Str, second: Str) -> Bool {
  whole = first + second
  are_numbers = first[first.size - 1].is_digit() and second[0].is_digit()
  not are_numbers
    and not @meanings.has(whole)
    and @weight(whole) >= max(1, min(@weight(first), @weight(second)))
}

fn Model.read(self, text: Str) -> Wording {
  is_first_letters = text.size <= 2
    and text.bytes.all(byte => byte is 'a'..='z')
    and @vocabulary.any(word => word != text and word.starts_with(text))

  typed = @joined(text)
  var words = List<Text>(), progress = Progress.finished
  for i, word in typed {
    if is_filler(word) { continue }
    meaning = @meanings.get(word) else Meaning.itself
    if meaning is :start_of(usual) and i == typed.size - 1 {
      words.push(@singular(usual))
      progress = :completed_word
    } else if is_first_letters {
      return Wording { words: [word], progress: :half_word }
    } else {
      words.push(@singular(if meaning is :variant_of(usual) { usual } else { word }))
    }
  }

  if words.is_empty() { progress = :unfinished }
  Wording { words: @mended.get(words) else words, progress }
}

fn Model.short_slips(self, log: [Search]) -> Map<List<Text>, List<Text>> {
  var typed_by = Map<List<Text>, Set<Int>>()
  for it in log {
    wording = @read(it.text)
    if wording.progress == :finished {
      typed_by.get_or_insert(wording.words, Set()).add(it.visitor)
    }
  }

  var usual_spellings = List<(List<Text>, List<Text>)>(), mended = Map<List<Text>, List<Text>>()
  for words in typed_by.keys().sorted_by(it => (-typed_by[it].size, it[..])) {
    meant = usual_spellings.find_where(((spelling, usual)) => {
      typed_by[usual].size >= 2 * typed_by[words].size
        and has_short_slip(words, spelling)
        and every i, word in words { word == usual[i] or not @vocabulary.has(word) }
    })

    if meant is some(at) {
      mended[words] = usual_spellings[at].1
    } else {
      usual_spellings.push((words, words))
      for i, word in words {
        if @singular("{word}s") != word { continue }
        usual_spellings.push((words[..i] + ["{word}s"] + words[i + 1..], words))
      }
    }
  }

  mended
}

fn Model.openings(self, log: [Search], wordings: Map<Text, Wording>) -> List<Text> {
  var typed_by = Map<List<Text>, Set<Int>>()
  for it in log {
    typed_by.get_or_insert(wordings[it.text].words, Set()).add(it.visitor)
  }

  texts = wordings.keys()
  texts.filter(opening => texts.any(text => {
    (start, whole) = (wordings[opening].words, wordings[text].words)
    typed_by[whole].size >= 5 * typed_by[start].size
      and whole.join(" ").starts_with(start.join(" "))
      and @unslipped(text, whole).starts_with(@unslipped(opening, start))
  }))
}

// The generated texts have no marks, and end in a letter.
fn Model.unslipped(self, text: Str, meant: [Text]) -> Text {
  var words = List<Text>()
  forms = meant + meant.map(usual => "{usual}s")
  for word in words_in(text) {
    if is_filler(word) and words.is_empty() { continue }
    is_right = is_filler(word) or @vocabulary.has(word) or forms.has(word) or meant.has("{word}s")
    words.push(forms.first_where(form => not is_right and is_one_slip_from(word, form)) else word)
  }

  words.join(" ")
}
