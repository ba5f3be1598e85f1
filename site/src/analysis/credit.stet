// Decides which words get the credit for a search that found a page.
import ./docs { Doc, Docs }
import ./numbers { ends_with_digit }
import ./phrasebook { Phrasebook }
import ./searches { Search }
import ./settings { Settings }
import ./usage { Usage }
import ./wording { Wording }
import ./words { is_filler, keywords_in, would_find }

// Unless half a word was completed, the phrase would find the page if the typed words would.
pub spec fn still_finds_page(wording: Wording, text: Str, page: [Text]) -> Bool {
  wording.progress == :completed_word
    or not would_find(keywords_in(text), page)
    or would_find(wording.words, page)
}

// Half a word is completed only to a phrase that would find the page: by the page's own words, or
// because a finished search for that phrase has returned it.
pub spec fn is_completed_on_evidence(wording: Wording, page: [Text], has_returned: Bool) -> Bool {
  wording.progress != :completed_word or would_find(wording.words, page) or has_returned
}

// Half a word that isn't completed stays as it was typed.
pub spec fn keeps_half_word(wording: Wording, text: Str) -> Bool {
  wording.progress != :half_word or wording.words.last() == keywords_in(text).last()
}

spec fn was_returned(doc: Doc, words: [Text], searches: [Search], wordings: [Wording]) -> Bool {
  any i in 0..searches.size {
    wordings[i].is_finished() and wordings[i].words == words and searches[i].results.has(doc)
  }
}

// How each of the searches is read.
pub fn wordings_of(
  searches: [Search],
  phrasebook: Phrasebook,
  docs: Docs,
  settings: Settings,
) -> List<Wording> {
  claim result.size == searches.size
  claim every i, search in searches {
    if search.settled_on(settings) is some(doc) {
      (wording, page) = (result[i], docs.words_of(doc))
      has_returned = was_returned(doc, wording.words, searches, result)
      still_finds_page(wording, search.text, page)
        and is_completed_on_evidence(wording, page, has_returned)
        and keeps_half_word(wording, search.text)
    }
  }

  by_page = searches.map(search => match search.settled_on(settings) {
    some(doc) => read_as_found(search.text, docs.words_of(doc), phrasebook)
    none => phrasebook.read(search.text)
  })

  // If a page's own words don't finish half a word, the searches that returned the page may.
  returning = phrases_returning(searches, by_page, settings)
  List.filled_by(searches.size, i => {
    if by_page[i].progress == :half_word and searches[i].settled_on(settings) is some(doc) {
      read_as_one_of(by_page[i], returning[doc].keys(), phrasebook.usage())
    } else {
      by_page[i]
    }
  })
}

// Reads a search that found a page, whose words show what was meant better than the log can. "te"
// may usually be the start of "terraform", but not for someone who opens Team roles.
fn read_as_found(text: Str, page: [Text], phrasebook: Phrasebook) -> Wording {
  claim if would_find(keywords_in(text), page) { would_find(result.words, page) }
  claim if result.progress == :completed_word { would_find(result.words, page) }
  claim keeps_half_word(result, text)

  (usual, typed) = (phrasebook.read(text), keywords_in(text))
  usage = phrasebook.usage()
  if usual.progress is :completed_word | :half_word {
    return read_half_as_found(usual, typed, page, usage)
  }

  if usual.words == typed or fits(usual.words, page) or not fits(typed, page) { return usual }
  words = typed.map(start => completed(start, page, usage))
  Wording {
    words: words.map(word => usage.singular(word)),
    progress: if words == typed { :finished } else { :unfinished },
  }
}

// Half a word stays as it was typed unless the page has all of the words that it's read as.
fn read_half_as_found(usual: Wording, typed: [Text], page: [Text], usage: Usage) -> Wording {
  if usual.progress == :completed_word and fits(usual.words, page) { return usual }

  start = typed[typed.size - 1]
  before = if fits(typed, page) {
    typed[..typed.size - 1].map(word => usage.singular(completed(word, page, usage)))
  } else {
    usual.words[..usual.words.size - 1].list()
  }

  word = longer_in(page, start, usage) else start
  words = before + [usage.singular(word)]
  if page.has(word) and fits(words, page) {
    Wording { words, progress: :completed_word }
  } else {
    Wording { words: before + [start], progress: :half_word }
  }
}

// For each page that half a word found, the words of the finished searches that returned it.
fn phrases_returning(
  searches: [Search],
  wordings: [Wording],
  settings: Settings,
) -> Map<Doc, Set<List<Text>>> {
  proved require wordings.size == searches.size
  claim every doc, phrases in result {
    every words in phrases { was_returned(doc, words, searches, wordings) }
  }

  var returning = Map<Doc, Set<List<Text>>>()
  for i, search in searches {
    if wordings[i].progress == :half_word and search.settled_on(settings) is some(doc) {
      returning[doc] = Set()
    }
  }

  for i, search in searches {
    if not wordings[i].is_finished() { continue }
    for doc in search.results {
      if edit returning.get(doc) is some(phrases) { phrases.add(wordings[i].words) }
    }
  }

  returning
}

// Reads a search that ends in half a word as whichever of the phrases finishes that word.
fn read_as_one_of(half: Wording, phrases: [List<Text>], usage: Usage) -> Wording {
  claim result == half or (result.progress == :completed_word and phrases.has(result.words))

  last = half.words.size - 1
  alike = phrases.filter(words => words.size == last + 1 and words[..last] == half.words[..last])
  endings = alike.map(words => words[last]).sorted()
  word = longer_in(endings, half.words[last], usage) else return half
  Wording { words: half.words[..last] + [word], progress: :completed_word }
}

fn fits(keywords: [Text], page: [Text]) -> Bool {
  claim result == would_find(keywords, page)

  not keywords.is_empty() and keywords.all(start => page.any(word => word.starts_with(start)))
}

fn completed(start: Text, page: [Text], usage: Usage) -> Text {
  claim result == start or page.has(result)

  if page.has(start) or ends_with_digit(start) { return start }
  longer_in(page, start, usage) else start
}

// The commonest of the words that go on from `start`.
fn longer_in(words: [Text], start: Str, usage: Usage) -> Text? {
  longer = words.filter(word => word != start and word.starts_with(start) and not is_filler(word))
  usage.commonest(longer)
}
