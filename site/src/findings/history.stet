// What the whole log shows about each phrase, whichever version and days are picked.
import ../analysis/attempts { Attempt }
import ../analysis/docs { Doc, Version }
import ./counting { are_exactly }
import ./groups { Groups, grouped }
import ./returned { Returned, has_returned }
import ./triers { Find, are_finds_of, finders_of, finds_among, triers_of }

// Settling on a page may be straying if fewer than one in this many of a phrase's visitors did.
const straying_share = 10

// Some who tried the phrase settled on the page, but fewer than one in ten, and the phrase doesn't
// return it in any version. They've probably moved on to something else.
pub spec fn is_straying(phrase: Text, doc: Doc, log: [Attempt]) -> Bool {
  opaque
  0 < 10 * finders_of(phrase, doc, log).size() < triers_of(phrase, log).size()
    and every version: Version { not has_returned(log, phrase, version, doc) }
}

pub type History {
  pub readonly log: ProofOnly<[Attempt]>,
  pub readonly finds: Map<(Text, Doc), Find>,
  returned: Returned,
  // Who strayed from each phrase to each page.
  strays: Map<(Text, Doc), Set<Int>>,
  strays_by_phrase: Groups<Text, (Text, Doc)>,
}
  claim every phrase: Text, doc: Doc {
    @strays_by_phrase.at(phrase).any(stray => stray.1 == doc) == @strays.has((phrase, doc))
  }
  claim are_finds_of(@finds, @log)
  claim @returned.is_that_of(@log)
  claim every phrase: Text, doc: Doc {
    @strays.has((phrase, doc)) == is_straying(phrase, doc, @log)
  }
  claim every (phrase, doc), visitors in @strays {
    are_exactly(visitors, finders_of(phrase, doc, @log))
  }

pub fn History.new(log: [Attempt]) -> History {
  claim identical(result.log, log)

  returned = Returned(log)
  finds = finds_among(log)
  var strays = Map<(Text, Doc), Set<Int>>()
  for (phrase, doc), find in finds {
    invariant every tried: Text, page: Doc {
      strays.has((tried, page)) == (not _rest.has((tried, page)) and is_straying(tried, page, log))
    }

    invariant every (tried, page), all in strays { are_exactly(all, finders_of(tried, page, log)) }

    prove find.finders.size == finders_of(phrase, doc, log).size() and find.finders.size > 0
    is_rare = find.finders.size * straying_share < find.triers
    is_returned = returned.has_anywhere(phrase, doc)
    prove is_returned == any version: Version { has_returned(log, phrase, version, doc) }
    prove is_straying(phrase, doc, log) == (is_rare and not is_returned) by {
      unfold is_straying(phrase, doc, log)
    }

    if is_rare and not is_returned { strays[(phrase, doc)] = find.finders }
  }

  strays_by_phrase = grouped(strays.keys(), stray => [stray.0])
  History { log: proof_only(log), finds, returned, strays, strays_by_phrase }
}

pub fn History.returns(self, phrase: Text, version: Version, doc: Doc) -> Bool {
  claim result == has_returned(@log, phrase, version, doc)

  @returned.has(phrase, version, doc)
}

pub fn History.is_stray(self, phrase: Text, doc: Doc) -> Bool {
  claim result == is_straying(phrase, doc, @log)

  @strays.has((phrase, doc))
}

// The pages that anyone strayed to from the phrase.
pub fn History.strayed_to(self, phrase: Text) -> List<Doc> {
  claim every doc: Doc { result.has(doc) == is_straying(phrase, doc, @log) }

  @strays_by_phrase.at(phrase).map(stray => stray.1)
}

// Who strayed to the page from any of the phrases.
pub spec fn strayers_of(phrases: [Text], doc: Doc, log: [Attempt]) -> SpecSet<Int> {
  strayed_from = phrases.filter(phrase => is_straying(phrase, doc, log))
  SpecSet.of(strayed_from.flat_map(phrase => finders_of(phrase, doc, log).keys()))
}

pub fn History.strayers(self, phrases: [Text], doc: Doc) -> Set<Int> {
  claim are_exactly(result, strayers_of(phrases, doc, @log))

  spec group = strayers_of(phrases, doc, @log)
  prove every phrase in phrases {
    if is_straying(phrase, doc, @log) {
      every visitor in finders_of(phrase, doc, @log).keys() { group.has(visitor) }
    }
  }

  prove every visitor in group.keys() {
    any phrase in phrases {
      is_straying(phrase, doc, @log) and finders_of(phrase, doc, @log).keys().has(visitor)
    }
  }

  strayers = phrases.flat_map(phrase => @strayers_from(phrase, doc))
  prove every visitor in group.keys() { strayers.has(visitor) }
  Set.of(strayers)
}

fn History.strayers_from(self, phrase: Text, doc: Doc) -> List<Int> {
  claim every visitor: Int {
    result.has(visitor)
      == (is_straying(phrase, doc, @log) and finders_of(phrase, doc, @log).keys().has(visitor))
  }

  if @strays.get((phrase, doc)) is some(visitors) { visitors.keys() } else { [] }
}
