// A step is one phrase that a visitor tried, with the half-typed searches that led up to it.
import ./credit { is_completed_on_evidence, keeps_half_word, still_finds_page, wordings_of }
import ./docs { Doc, Docs }
import ./phrasebook { Phrasebook }
import ./runs { runs_of }
import ./searches { Search }
import ./settings { Settings }
import ./typing { is_half_typed, is_still_typing }
import ./wording { Wording }

pub type Step {
  pub readonly searches: List<Search>,
  pub readonly wording: Wording,
  // Its words as one text, which the findings look up again and again.
  joined: Text,
  // And as a set, since a pasted search may have thousands.
  word_set: Set<Text>,
  // Half a phrase counts as one only if it was enough to find a page.
  pub readonly is_phrase: Bool,
  // The pages whose whole title, typed as a search, would be grouped under its phrase.
  pub readonly title_of: List<Doc>,
} where searches.size > 0
  claim every search in @searches { search.visitor == @searches[@searches.size - 1].visitor }
  claim every search in @searches { search.version == @searches[@searches.size - 1].version }
  claim @joined == @wording.phrase()
  claim every word: Text { @word_set.has(word) == @wording.words.has(word) }
  claim @is_phrase or not @wording.is_finished()

fn Step.new(
  searches: [Search],
  wording: Wording,
  titles: Map<Text, List<Doc>>,
  settings: Settings,
) -> Step {
  proved require searches.size > 0
  proved require every i in 1..searches.size { searches[i - 1].visitor == searches[i].visitor }
  proved require every i in 1..searches.size { searches[i - 1].version == searches[i].version }
  claim identical(result.searches, searches) and identical(result.wording, wording)
  claim result.is_phrase_if_meant(settings)

  settled_on = searches[searches.size - 1].settled_on(settings)
  (joined, is_phrase) = (wording.phrase(), wording.is_finished() or settled_on is not none)
  title_of = titles.get(joined) else []
  Step { searches, wording, joined, word_set: Set.of(wording.words), is_phrase, title_of }
}

// The search that the visitor stopped typing at.
pub fn Step.search(self) -> read Search { @searches[@searches.size - 1] }

pub fn Step.half_typed(self) -> [Search] { @searches[..@searches.size - 1] }

// The search that its phrase began with. Any before that only emptied the box of the last phrase.
pub fn Step.first_keystroke(self) -> read Search {
  claim any at in 0..@searches.size {
    identical(result, @searches[at])
      and (at == 0 or @searches[at - 1].text.is_blank())
      and every i in at..@searches.size - 1 { not @searches[i].text.is_blank() }
  }

  emptied = @half_typed().find_last_where(search => search.text.is_blank()) else return @searches[0]
  @searches[emptied + 1]
}

// Each of its searches was only on the way to the next.
pub spec fn Step.is_typed_in_one_go(self, settings: Settings) -> Bool {
  every i in 1..@searches.size { is_half_typed(@searches[i - 1], @searches[i], settings) }
}

pub spec fn Step.is_phrase_if_meant(self, settings: Settings) -> Bool {
  @is_phrase == (@wording.is_finished() or not @search().found_no_page(settings))
}

// If it found a page, the phrase that gets the credit keeps to credit.stet's three rules.
pub spec fn Step.is_read_as_found(self, all: [Step], docs: Docs, settings: Settings) -> Bool {
  opaque
  doc = @settled_on(settings) else return true
  has_returned = any other in all {
    other.wording.is_finished()
      and other.wording.words == @wording.words
      and other.search().results.has(doc)
  }

  (text, page) = (@search().text, docs.words_of(doc))
  still_finds_page(@wording, text, page)
    and is_completed_on_evidence(@wording, page, has_returned)
    and keeps_half_word(@wording, text)
}

pub fn Step.settled_on(self, settings: Settings) -> Doc? { @search().settled_on(settings) }

pub fn Step.phrase(self) -> Text { @joined }

pub fn Step.has_word(self, word: Str) -> Bool {
  claim result == @wording.words.has(word)

  @word_set.has(word)
}

// `searches` has each visitor's together, and in the order of time.
pub fn steps_in(searches: [Search], docs: Docs, settings: Settings) -> List<Step> {
  claim result.flat_map(step => step.searches) == searches

  // A search that was on the way to the next never ends a step, and one that succeeded always does.
  claim every i in 1..result.size {
    not is_half_typed(result[i - 1].search(), result[i].searches[0], settings)
  }

  claim every step in result { step.is_typed_in_one_go(settings) }
  claim every step in result { step.is_phrase_if_meant(settings) }
  claim every step in result { step.is_read_as_found(result, docs, settings) }

  claim every step in result {
    every search in step.half_typed() { search.settled_on(settings) is none }
  }

  runs = runs_of(searches, (search, next) => is_still_typing(search, next, settings))
  lasts = runs.map(run => run[run.size - 1])
  phrasebook = Phrasebook(lasts, docs.vocabulary, title_words: docs.title_words())
  titles = docs.listings.keys().group_by(doc => phrasebook.read(docs.listings[doc].title).phrase())
  wordings = wordings_of(lasts, phrasebook, docs, settings)
  steps = List.filled_by(runs.size, i => Step(runs[i], wordings[i], titles, settings))
  proof flat_map_same(steps, step => step.searches, runs, run => run)
  steps
}
