// Counts the attempts that gave up, and that a synonym would have brought its page to.
import ../analysis/attempts { Attempt }
import ../analysis/docs { Doc, Docs }
import ./changes { Change }
import ./groups { Groups, count_in_group, grouped }
import ./history { History }
import ./returned { has_returned }

// The attempt failed in a version that has the page, with one of the phrases that doesn't return
// it.
pub spec fn missed_page(
  attempt: Attempt,
  phrases: [Text],
  doc: Doc,
  log: [Attempt],
  docs: Docs,
) -> Bool {
  opaque
  attempt.outcome.is_failure and docs.has(attempt.version(), doc) and any phrase in phrases {
    attempt.phrases.has(phrase) and not has_returned(log, phrase, attempt.version(), doc)
  }
}

// How many failed attempts each change would have brought its page to.
pub fn failures_by_change(
  phrases: Map<Change, List<Text>>,
  attempts: [Attempt],
  history: History,
  docs: Docs,
) -> Map<Change, Int> {
  claim every change, left in phrases {
    result.get(change) == attempts.count(it => missed_page(it, left, change.doc, history.log, docs))
  }

  by_phrase = grouped(phrases.into_list(), entry => entry.1)
  triers = triers_by_change(attempts, by_phrase)
  var counts = Map<Change, Int>()
  for change, left in phrases {
    invariant every done, listed in phrases {
      _rest.has(done)
        or counts.get(done)
          == attempts.count(it => missed_page(it, listed, done.doc, history.log, docs))
    }

    prove every phrase in left { by_phrase.at(phrase).has((change, left)) }
    proof count_in_group(
      attempts,
      it => could_make(it, change, by_phrase),
      it => missed_page(it, left, change.doc, history.log, docs),
    )

    counts[change] = triers.at(change).count(it => would_mend(it, left, change.doc, history, docs))
  }

  counts
}

// Each phrase's changes, with all of their phrases.
type ChangesByPhrase = Groups<Text, (Change, List<Text>)>

// Others made the change to one of the attempt's phrases.
spec fn could_make(attempt: Attempt, change: Change, by_phrase: ChangesByPhrase) -> Bool {
  any phrase in attempt.phrases {
    any entry in by_phrase.at(phrase) { entry.0 == change }
  }
}

fn triers_by_change(attempts: [Attempt], by_phrase: ChangesByPhrase) -> Groups<Change, Attempt> {
  claim every change: Change {
    identical(result.at(change), attempts.filter(it => could_make(it, change, by_phrase)))
  }

  grouped(attempts, attempt => changes_open_to(attempt, by_phrase))
}

fn changes_open_to(attempt: Attempt, by_phrase: ChangesByPhrase) -> List<Change> {
  claim every change: Change { result.has(change) == could_make(attempt, change, by_phrase) }

  attempt.phrases.flat_map(phrase => by_phrase.at(phrase).map(entry => entry.0))
}

fn would_mend(attempt: Attempt, phrases: [Text], doc: Doc, history: History, docs: Docs) -> Bool {
  claim result == missed_page(attempt, phrases, doc, history.log, docs)

  version = attempt.version()
  attempt.outcome.is_failure
    and docs.has(version, doc)
    and attempt.phrases.any(it => phrases.has(it) and not history.returns(it, version, doc))
}
