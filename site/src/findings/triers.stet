// Counts the visitors who tried each phrase, and those of them who settled on each page.
import ../analysis/attempts { Attempt }
import ../analysis/docs { Doc }
import ./counting { are_exactly, visitors_who }
import ./votes { visitors_by_topic }

pub spec fn triers_of(phrase: Text, attempts: [Attempt]) -> SpecSet<Int> {
  visitors_who(attempts, attempt => attempt.phrases.has(phrase))
}

pub spec fn finders_of(phrase: Text, doc: Doc, attempts: [Attempt]) -> SpecSet<Int> {
  visitors_who(attempts, attempt => attempt.phrases.has(phrase) and attempt.settled_on == doc)
}

pub fn triers_by_phrase(attempts: [Attempt]) -> Map<Text, Set<Int>> {
  claim every phrase, visitors in result { are_exactly(visitors, triers_of(phrase, attempts)) }

  visitors_by_topic(attempts, attempt => attempt.phrases)
}

// Who settled on a page after trying a phrase, and how many tried that phrase in all.
pub data Find { finders: Set<Int>, triers: Int }

// It has each phrase and page that somebody went between, and no other.
pub spec fn are_finds_of(finds: Map<(Text, Doc), Find>, attempts: [Attempt]) -> Bool {
  (every (phrase, doc), find in finds {
    are_exactly(find.finders, finders_of(phrase, doc, attempts))
      and find.triers == triers_of(phrase, attempts).size()
  })
    and every phrase: Text, doc: Doc {
      finds.has((phrase, doc)) == (finders_of(phrase, doc, attempts).size() > 0)
    }
}

pub fn finds_among(attempts: [Attempt]) -> Map<(Text, Doc), Find> {
  claim are_finds_of(result, attempts)

  (triers, finders) = (triers_by_phrase(attempts), finders_by_find(attempts))
  var finds = Map<(Text, Doc), Find>()
  for (phrase, doc), visitors in finders {
    invariant every key: (Text, Doc) { finds.has(key) == (finders.has(key) and not _rest.has(key)) }
    invariant every (tried, page), find in finds {
      are_exactly(find.finders, finders_of(tried, page, attempts))
        and find.triers == triers_of(tried, attempts).size()
    }

    finds[(phrase, doc)] = Find { finders: visitors, triers: triers[phrase].size }
  }

  finds
}

fn finders_by_find(attempts: [Attempt]) -> Map<(Text, Doc), Set<Int>> {
  claim every (phrase, doc), visitors in result {
    are_exactly(visitors, finders_of(phrase, doc, attempts))
  }

  claim every phrase: Text, doc: Doc {
    result.has((phrase, doc)) == (finders_of(phrase, doc, attempts).size() > 0)
  }

  visitors_by_topic(attempts, attempt => finds_in(attempt))
}

fn finds_in(attempt: Attempt) -> List<(Text, Doc)> {
  claim every phrase: Text, doc: Doc {
    result.has((phrase, doc)) == (attempt.phrases.has(phrase) and attempt.settled_on == doc)
  }

  doc = attempt.settled_on else return []
  attempt.phrases.map(phrase => (phrase, doc))
}
