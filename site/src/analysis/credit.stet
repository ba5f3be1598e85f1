// Decides which words get the credit for a search that found a page.
import ./docs { Doc, Docs }
import ./searches { Search }
import ./settings { Settings }
import ./spelling { Speller }
import ./wording { Wording }
import ./words { keywords_in, would_find }

// Unless half a word was completed, the phrase would find the page if the typed words would.
pub spec fn still_finds_page(wording: Wording, text: Str, page: [Text]) -> Bool {
  wording.progress == :completed_word
    or not would_find(keywords_in(text), page)
    or would_find(wording.words, page)
}

// Half a word is completed only to a phrase that would find the page: by the page's own words, or
// because a finished search for that phrase has returned it.
pub spec fn is_completed_on_evidence(wording: Wording, page: [Text], has_returned: Bool) -> Bool {
  wording.progress != :completed_word or would_find(wording.words, page) or has_returned
}

// Half a word that isn't completed stays as it was typed.
pub spec fn keeps_half_word(wording: Wording, text: Str) -> Bool {
  wording.progress != :half_word or wording.words.last() == keywords_in(text).last()
}

spec fn was_returned(doc: Doc, words: [Text], searches: [Search], wordings: [Wording]) -> Bool {
  any i in 0..searches.size {
    wordings[i].is_finished() and wordings[i].words == words and searches[i].results.has(doc)
  }
}

// How each of the searches is read.
pub fn wordings_of(
  searches: [Search],
  speller: Speller,
  docs: Docs,
  settings: Settings,
) -> List<Wording> {
  claim result.size == searches.size
  claim every i, search in searches {
    if search.settled_on(settings) is some(doc) {
      (wording, page) = (result[i], docs.words_of(doc))
      has_returned = was_returned(doc, wording.words, searches, result)
      still_finds_page(wording, search.text, page)
        and is_completed_on_evidence(wording, page, has_returned)
        and keeps_half_word(wording, search.text)
    }
  }

  by_page = searches.map(search => match search.settled_on(settings) {
    some(doc) => speller.read_as_found(search.text, docs.words_of(doc))
    none => speller.read(search.text)
  })

  // If a page's own words don't finish half a word, the searches that returned the page may.
  returning = phrases_returning(searches, by_page, settings)
  List.filled_by(searches.size, i => {
    if by_page[i].progress == :half_word and searches[i].settled_on(settings) is some(doc) {
      speller.read_as_one_of(by_page[i], returning[doc].keys())
    } else {
      by_page[i]
    }
  })
}

// For each page that half a word found, the words of the finished searches that returned it.
fn phrases_returning(
  searches: [Search],
  wordings: [Wording],
  settings: Settings,
) -> Map<Doc, Set<List<Text>>> {
  proved require wordings.size == searches.size
  claim every doc, phrases in result {
    every words in phrases { was_returned(doc, words, searches, wordings) }
  }

  var returning = Map<Doc, Set<List<Text>>>()
  for i, search in searches {
    if wordings[i].progress == :half_word and search.settled_on(settings) is some(doc) {
      returning[doc] = Set()
    }
  }

  for i, search in searches {
    if not wordings[i].is_finished() { continue }
    for doc in search.results {
      if edit returning.get(doc) is some(phrases) { phrases.add(wordings[i].words) }
    }
  }

  returning
}
