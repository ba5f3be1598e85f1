// Works out which phrases do have a page, from the pages' titles and from where the people who
// tried them ended up.
import ../analysis/attempts { Attempt }
import ../analysis/docs { Doc, Docs, Version }
import ../analysis/settings { Settings }
import ./changes { Change, left_phrase, makers_of }
import ./history { History, is_straying }
import ./synonyms { Synonym, synonyms_in }
import ./triers { finders_of, triers_of }

// A page answers a phrase if this many who tried the phrase settled there, or one in five of them.
// Fewer may be chance, since people give up on one thing and go straight on to another.
const enough_finders = 3
const enough_share = 5

// Three of those who tried the phrase settled on the page, or one in five, and didn't stray there.
spec fn is_often_found(phrase: Text, doc: Doc, attempts: [Attempt]) -> Bool {
  opaque
  finders = finders_of(phrase, doc, attempts).size()
  (finders >= 3 or (finders > 0 and 5 * finders >= triers_of(phrase, attempts).size()))
    and not is_straying(phrase, doc, attempts)
}

// Somebody tried the phrase, and the page's whole title would be grouped under it.
pub spec fn is_title(phrase: Text, doc: Doc, attempts: [Attempt]) -> Bool {
  opaque
  any attempt in attempts {
    any step in attempt.steps { step.phrase() == phrase and step.title_of.has(doc) }
  }
}

// Three visitors made one change that led to the page, and somebody made it to this phrase.
pub spec fn has_synonym(phrase: Text, doc: Doc, log: [Attempt]) -> Bool {
  opaque
  any change: Change {
    change.doc == doc
      and makers_of(change, log, log).size() >= 3
      and any attempt in log { left_phrase(attempt, phrase, change, log) }
  }
}

// A synonym pools the visitors of several phrases, each of which may have too few by itself.
pub spec fn leads_to(phrase: Text, doc: Doc, attempts: [Attempt]) -> Bool {
  opaque
  is_often_found(phrase, doc, attempts)
    or has_synonym(phrase, doc, attempts)
    or is_title(phrase, doc, attempts)
}

pub type Answers { pages: Map<Text, List<Doc>> }

pub fn Answers.new(attempts: [Attempt], history: History, docs: Docs) -> Answers {
  proved require identical(history.log, attempts)
  claim every phrase: Text, doc: Doc {
    result.to(phrase).has(doc) == leads_to(phrase, doc, attempts)
  }

  finds = common_finds(history) + pages_by_synonym(attempts, history, docs) + titles_in(attempts)
  var pages = Map<Text, List<Doc>>()
  for i, (phrase, doc) in finds {
    invariant every tried: Text, page: Doc {
      (pages.get(tried) is some(found) and found.has(page)) == finds[..i].has((tried, page))
    }

    pages.get_or_insert(phrase, []).push_unique(doc)
  }

  Answers { pages }
}

fn common_finds(history: History) -> List<(Text, Doc)> {
  claim every phrase: Text, doc: Doc {
    result.has((phrase, doc)) == is_often_found(phrase, doc, history.log)
  }

  var common = List<(Text, Doc)>()
  for (phrase, doc), find in history.finds {
    invariant every tried: Text, page: Doc {
      common.has((tried, page))
        == (not _rest.has((tried, page)) and is_often_found(tried, page, history.log))
    }

    finders = find.finders.size
    if history.is_stray(phrase, doc) { continue }
    if finders >= enough_finders or finders * enough_share >= find.triers {
      common.push((phrase, doc))
    }
  }

  common
}

// Each phrase that would have a synonym at the lowest threshold, with that synonym's page.
fn pages_by_synonym(attempts: [Attempt], history: History, docs: Docs) -> List<(Text, Doc)> {
  proved require identical(history.log, attempts)
  claim every phrase: Text, doc: Doc {
    result.has((phrase, doc)) == has_synonym(phrase, doc, attempts)
  }

  synonyms = synonyms_in(attempts, history, docs, Settings { several: 3 })
  prove every synonym in synonyms {
    every phrase in synonym.phrases { has_synonym(phrase, synonym.change.doc, attempts) }
  }

  prove every phrase: Text, doc: Doc {
    if has_synonym(phrase, doc, attempts) {
      any synonym in synonyms { synonym.change.doc == doc and synonym.phrases.has(phrase) }
    }
  }

  pages_of(synonyms)
}

fn pages_of(synonyms: [Synonym]) -> List<(Text, Doc)> {
  claim every phrase: Text, doc: Doc {
    result.has((phrase, doc))
      == any synonym in synonyms { synonym.change.doc == doc and synonym.phrases.has(phrase) }
  }

  synonyms.flat_map(synonym => synonym.phrases.map(phrase => (phrase, synonym.change.doc)))
}

fn titles_in(attempts: [Attempt]) -> List<(Text, Doc)> {
  claim every phrase: Text, doc: Doc {
    result.has((phrase, doc)) == is_title(phrase, doc, attempts)
  }

  attempts.flat_map(attempt => {
    attempt.steps.flat_map(step => step.title_of.map(doc => (step.phrase(), doc)))
  })
}

// The pages that answer a phrase, in any version.
pub fn Answers.to(self, phrase: Str) -> List<Doc> { @pages.get(phrase) else [] }

pub fn Answers.has_page(self, phrase: Str, version: Version, docs: Docs) -> Bool {
  claim result == any doc in @to(phrase) { docs.has(version, doc) }

  @pages.get(phrase) is some(pages) and pages.any(doc => docs.has(version, doc))
}
