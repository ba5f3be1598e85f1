// Finds pages that exist under words that people don't try.
import ../analysis/attempts { Attempt }
import ../analysis/docs { Docs }
import ../analysis/settings { Settings }
import ./changes {
  Change, changes_in, left_phrase, made_change, makers_of, phrases_left, visitors_by_change,
}
import ./counting { are_exactly }
import ./gave_up { failures_by_change, missed_page }
import ./groups { Groups, grouped }
import ./history { History }
import ./votes { commonest_first }

pub data Synonym {
  change: Change,
  visitors: Set<Int>,
  // The failed phrases that the change was made to, with the commonest first.
  phrases: List<Text>,
  // How many failed attempts it would have brought the page to.
  gave_up: Int,
}

// `history` should come from the whole log, even if `attempts` are only those of one version.
pub fn synonyms_in(
  attempts: [Attempt],
  history: History,
  docs: Docs,
  settings: Settings,
) -> List<Synonym> {
  // A synonym is proposed only when several different visitors made the same successful change.
  claim every synonym in result {
    synonym.visitors.size >= max(3, settings.several) and every visitor in synonym.visitors {
      any attempt in attempts {
        attempt.visitor() == visitor and made_change(attempt, synonym.change, history.log)
      }
    }
  }

  // Everyone who made a synonym's change is counted for it.
  claim every synonym in result {
    are_exactly(synonym.visitors, makers_of(synonym.change, attempts, history.log))
  }

  // Every change with enough visitors is listed, and only once.
  claim every change: Change {
    if makers_of(change, attempts, history.log).size() >= settings.several {
      any synonym in result { synonym.change == change }
    }
  }

  claim result.all_distinct(synonym => synonym.change)
  claim every synonym in result { synonym.has_true_details(attempts, history.log, docs) }
  claim every i in 1..result.size { result[i - 1].visitors.size >= result[i].visitors.size }

  voters = visitors_by_change(attempts, history)
  common = voters.keys().filter(change => voters[change].size >= settings.several)
  phrases = phrases_by_change(common, attempts, history)
  failures = failures_by_change(phrases, attempts, history, docs)
  var synonyms = List<Synonym>()
  for change, visitors in voters {
    invariant synonyms.all_distinct(synonym => synonym.change)

    // Without this, the claim on the details takes a long search.
    invariant every synonym in synonyms { synonym.has_true_details(attempts, history.log, docs) }
    invariant every synonym in synonyms {
      not _rest.has(synonym.change)
        and voters.get(synonym.change) is some(all)
        and identical(synonym.visitors, all)
    }

    invariant every done, all in voters {
      _rest.has(done)
        or all.size < settings.several
        or any synonym in synonyms { synonym.change == done }
    }

    if visitors.size >= settings.several {
      synonyms.push(Synonym {
        change,
        visitors,
        phrases: phrases[change],
        gave_up: failures[change],
      })
    }
  }

  synonyms.sorted_by(synonym => (-synonym.visitors.size, -synonym.gave_up))
}

pub fn changes_held_back(
  attempts: [Attempt],
  history: History,
  settings: Settings,
) -> List<Change> {
  claim result.all_distinct(it => it)
  claim every change: Change {
    result.has(change) == (0 < makers_of(change, attempts, history.log).size() < settings.several)
  }

  voters = visitors_by_change(attempts, history)
  voters.keys().filter(change => voters[change].size < settings.several)
}

// Its phrases are just those that its change was made to, and it counts the failures that it
// would mend.
pub spec fn Synonym.has_true_details(
  self,
  attempts: [Attempt],
  log: [Attempt],
  docs: Docs,
) -> Bool {
  opaque
  (every phrase: Text {
    @phrases.has(phrase) == any attempt in attempts { left_phrase(attempt, phrase, @change, log) }
  }) and @gave_up == attempts.count(it => missed_page(it, @phrases, @change.doc, log, docs))
}

// The phrases that each change was made to, with the commonest first.
fn phrases_by_change(
  changes: [Change],
  attempts: [Attempt],
  history: History,
) -> Map<Change, List<Text>> {
  claim every change: Change { result.has(change) == changes.has(change) }
  claim every change, phrases in result {
    every phrase: Text {
      phrases.has(phrase)
        == any attempt in attempts { left_phrase(attempt, phrase, change, history.log) }
    }
  }

  makers = attempts_by_change(attempts, history)
  var phrases = Map<Change, List<Text>>()
  for change in changes {
    invariant every done, listed in phrases {
      every phrase: Text {
        listed.has(phrase)
          == any attempt in attempts { left_phrase(attempt, phrase, done, history.log) }
      }
    }

    left = makers.at(change).flat_map(attempt => phrases_left(attempt, change, history))
    prove every attempt in attempts {
      every phrase: Text {
        if left_phrase(attempt, phrase, change, history.log) {
          made_change(attempt, change, history.log)
        }
      }
    }

    prove every phrase: Text {
      left.has(phrase)
        == any attempt in attempts { left_phrase(attempt, phrase, change, history.log) }
    }

    phrases[change] = commonest_first(left)
  }

  phrases
}

fn attempts_by_change(attempts: [Attempt], history: History) -> Groups<Change, Attempt> {
  claim every change: Change {
    identical(result.at(change), attempts.filter(it => made_change(it, change, history.log)))
  }

  grouped(attempts, attempt => changes_in(attempt, history))
}
