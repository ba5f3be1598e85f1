// Finds where a subject's visitors strayed to, since that page may be its answer after all.
import ../analysis/attempts { Attempt }
import ../sample/docs { Doc }
import ./history { History, strayers_of }

// A page is named only if this many different visitors strayed to it.
const visitors_for_detour = 3

pub data Detour { doc: Doc, visitors: Int }

// It's the page that the most strayed to, if three did, and on a tie the one whose title is first.
pub spec fn is_main_detour(detour: Detour?, phrases: [Text], log: [Attempt]) -> Bool {
  opaque
  every doc: Doc {
    strayers = strayers_of(phrases, doc, log).size()
    if detour is not some(main) {
      strayers < 3
    } else if doc == main.doc {
      strayers == main.visitors and strayers >= 3
    } else {
      strayers < main.visitors or (strayers == main.visitors and main.doc.title <= doc.title)
    }
  }
}

pub fn main_detour(phrases: [Text], history: History) -> Detour? {
  claim is_main_detour(result, phrases, history.log)

  Doc.all
    .map(doc => Detour { doc, visitors: history.strayers(phrases, doc).size })
    .filter(detour => detour.visitors >= visitors_for_detour)
    .min_by(detour => (-detour.visitors, detour.doc.title))
}
