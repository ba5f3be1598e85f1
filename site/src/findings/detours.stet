// Finds where a subject's visitors strayed to, since that page may be its answer after all.
import ../analysis/attempts { Attempt }
import ../analysis/docs { Doc, Docs }
import ./history { History, strayers_of }

// A page is named only if this many different visitors strayed to it.
const visitors_for_detour = 3

pub data Detour { doc: Doc, visitors: Int }

// It's the page that the most strayed to, if three did, and on a tie the one whose title is first.
pub spec fn is_main_detour(detour: Detour?, phrases: [Text], log: [Attempt], docs: Docs) -> Bool {
  opaque
  every doc: Doc {
    strayers = strayers_of(phrases, doc, log).size()
    if detour is not some(main) {
      strayers < 3
    } else if doc == main.doc {
      strayers == main.visitors and strayers >= 3
    } else {
      strayers < main.visitors
        or (strayers == main.visitors and docs.title_order(main.doc) <= docs.title_order(doc))
    }
  }
}

pub fn main_detour(phrases: [Text], history: History, docs: Docs) -> Detour? {
  claim is_main_detour(result, phrases, history.log, docs)

  detours = detours_from(phrases, history)
  detours.min_by(detour => (-detour.visitors, docs.title_order(detour.doc)))
}

fn detours_from(phrases: [Text], history: History) -> List<Detour> {
  claim every detour in result {
    detour.visitors >= 3 and detour.visitors == strayers_of(phrases, detour.doc, history.log).size()
  }

  claim every doc: Doc {
    strayers_of(phrases, doc, history.log).size() < 3 or any detour in result { detour.doc == doc }
  }

  pages = Set.of(phrases.flat_map(phrase => history.strayed_to(phrase))).keys()
  prove every doc: Doc {
    pages.has(doc) or strayers_of(phrases, doc, history.log).size() == 0
  }

  pages
    .map(doc => Detour { doc, visitors: history.strayers(phrases, doc).size })
    .filter(detour => detour.visitors >= visitors_for_detour)
}
