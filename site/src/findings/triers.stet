// Counts the visitors who tried each phrase, and those of them who settled on each page.
import ../analysis/attempts { Attempt }
import ../analysis/docs { Doc }
import ./counting { are_exactly, visitors_who }
import ./votes { Vote, voters_by_topic }

pub spec fn triers_of(phrase: Text, attempts: [Attempt]) -> SpecSet<Int> {
  visitors_who(attempts, attempt => attempt.phrases.has(phrase))
}

pub spec fn finders_of(phrase: Text, doc: Doc, attempts: [Attempt]) -> SpecSet<Int> {
  visitors_who(attempts, attempt => attempt.phrases.has(phrase) and attempt.settled_on == doc)
}

pub fn triers_by_phrase(attempts: [Attempt]) -> Map<Text, Set<Int>> {
  claim every phrase, visitors in result { are_exactly(visitors, triers_of(phrase, attempts)) }

  votes = attempts.flat_map(tries_in)

  prove every phrase: Text {
    every visitor in triers_of(phrase, attempts).keys() {
      votes.has(Vote { topic: phrase, visitor })
    }
  }

  voters_by_topic(votes)
}

fn tries_in(attempt: Attempt) -> List<Vote<Text>> {
  claim every vote in result {
    vote.visitor == attempt.visitor() and attempt.phrases.has(vote.topic)
  }

  claim every phrase in attempt.phrases {
    result.has(Vote { topic: phrase, visitor: attempt.visitor() })
  }

  attempt.phrases.map(phrase => Vote { topic: phrase, visitor: attempt.visitor() })
}

pub fn finders_by_find(attempts: [Attempt]) -> Map<(Text, Doc), Set<Int>> {
  claim every (phrase, doc), visitors in result {
    are_exactly(visitors, finders_of(phrase, doc, attempts))
  }

  claim every phrase: Text, doc: Doc {
    result.has((phrase, doc)) == (finders_of(phrase, doc, attempts).size() > 0)
  }

  votes = attempts.flat_map(finds_in)
  prove every attempt in attempts {
    if attempt.settled_on is some(doc) {
      every phrase in attempt.phrases {
        votes.has(Vote { topic: (phrase, doc), visitor: attempt.visitor() })
      }
    }
  }

  prove every vote in votes {
    finders_of(vote.topic.0, vote.topic.1, attempts).has(vote.visitor)
  }

  prove every phrase: Text, doc: Doc {
    every visitor in finders_of(phrase, doc, attempts).keys() {
      votes.has(Vote { topic: (phrase, doc), visitor })
    }
  }

  voters_by_topic(votes)
}

fn finds_in(attempt: Attempt) -> List<Vote<(Text, Doc)>> {
  claim every vote in result {
    vote.visitor == attempt.visitor()
      and attempt.phrases.has(vote.topic.0)
      and attempt.settled_on == vote.topic.1
  }

  claim if attempt.settled_on is some(doc) {
    every phrase in attempt.phrases {
      result.has(Vote { topic: (phrase, doc), visitor: attempt.visitor() })
    }
  }

  doc = attempt.settled_on else return []
  attempt.phrases.map(phrase => Vote { topic: (phrase, doc), visitor: attempt.visitor() })
}
