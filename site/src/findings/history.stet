// What the whole log shows about each phrase, whichever version is picked.
import ../analysis/attempts { Attempt }
import ../sample/docs { Doc, Version }
import ./returned { has_returned }
import ./triers { finders_of, triers_of }

// Some who tried the phrase settled on the page, but fewer than one in ten, and the phrase doesn't
// return it in any version. They've probably moved on to something else.
pub spec fn is_straying(phrase: Text, doc: Doc, log: [Attempt]) -> Bool {
  opaque
  0 < 10 * finders_of(phrase, doc, log).size() < triers_of(phrase, log).size()
    and every version: Version { not has_returned(log, phrase, version, doc) }
}
