// What the whole log shows about each phrase, whichever version is picked.
import ../analysis/attempts { Attempt }
import ../sample/docs { Doc, Version }
import ./counting { are_exactly, visitors_who }
import ./returned { Returned, has_returned }
import ./triers { finders_by_find, finders_of, triers_by_phrase, triers_of }

// Settling on a page may be straying if fewer than one in this many of a phrase's visitors did.
const straying_share = 10

// Some who tried the phrase settled on the page, but fewer than one in ten, and the phrase doesn't
// return it in any version. They've probably moved on to something else.
pub spec fn is_straying(phrase: Text, doc: Doc, log: [Attempt]) -> Bool {
  opaque
  0 < 10 * finders_of(phrase, doc, log).size() < triers_of(phrase, log).size()
    and every version: Version { not has_returned(log, phrase, version, doc) }
}

pub type History {
  pub readonly log: ProofOnly<[Attempt]>,
  returned: Returned,
  // Who strayed from each phrase to each page.
  strays: Map<(Text, Doc), Set<Int>>,
}
  claim @returned.is_that_of(@log)
  claim every phrase: Text, doc: Doc {
    @strays.has((phrase, doc)) == is_straying(phrase, doc, @log)
  }
  claim every (phrase, doc), visitors in @strays {
    are_exactly(visitors, finders_of(phrase, doc, @log))
  }

pub fn History.new(log: [Attempt]) -> History {
  claim identical(result.log, log)

  returned = Returned(log)
  triers = triers_by_phrase(log)
  var strays = finders_by_find(log)
  strays.retain(((phrase, doc), visitors) => {
    visitors.size * straying_share < triers[phrase].size
      and not Version.all.any(version => returned.has(phrase, version, doc))
  })

  History { log: proof_only(log), returned, strays }
}

pub fn History.returns(self, phrase: Text, version: Version, doc: Doc) -> Bool {
  claim result == has_returned(@log, phrase, version, doc)

  @returned.has(phrase, version, doc)
}

pub fn History.is_stray(self, phrase: Text, doc: Doc) -> Bool {
  claim result == is_straying(phrase, doc, @log)

  @strays.has((phrase, doc))
}

// Who strayed to the page from any of the phrases.
pub spec fn strayers_of(phrases: [Text], doc: Doc, log: [Attempt]) -> SpecSet<Int> {
  visitors_who(log, attempt => {
    attempt.settled_on == doc and any phrase in phrases {
      attempt.phrases.has(phrase) and is_straying(phrase, doc, log)
    }
  })
}

pub fn History.strayers(self, phrases: [Text], doc: Doc) -> Set<Int> {
  claim are_exactly(result, strayers_of(phrases, doc, @log))

  var strayers = Set<Int>()
  for phrase in phrases {
    if @strays.get((phrase, doc)) is some(visitors) { strayers.add_all(visitors) }
  }

  strayers
}
