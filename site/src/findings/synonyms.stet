// Finds pages that exist under words that people don't try.
import ../analysis/attempts { Attempt }
import ../analysis/settings { Settings }
import ../analysis/steps { Step }
import ../sample/docs { Doc, Version }
import ./votes { Vote, by_frequency, voters_by_topic }

// The words that were dropped, those that replaced them, and the page that this led to.
pub data Change { from: Text, to: Text, doc: Doc }

pub data Synonym {
  change: Change,
  visitors: Set<Int>,
  // The failed phrases that the change was made to, with the commonest first.
  phrases: List<Text>,
  // How many attempts tried such a phrase and never found a page.
  gave_up: Int,
}

// The change that took an attempt from one of its steps to the phrase that worked.
pub fn change_from(step: Step, attempt: Attempt) -> Change? {
  claim if result is some(change) {
    attempt.outcome.is_success
      and attempt.settled_on == change.doc
      and step.wording.is_finished
      and not step.search().results.has(change.doc)
  }

  doc = try attempt.settled_on

  // If the page was among the results, the words were fine and the ranking was at fault.
  if not step.wording.is_finished or step.search().results.has(doc) { return none }
  (before, after) = (step.wording.words, attempt.last_step().wording.words)
  dropped = before.filter(word => not after.has(word))
  added = after.filter(word => not before.has(word))
  if dropped.is_empty() or added.is_empty() { return none }
  Change { from: dropped.join(" "), to: added.join(" "), doc }
}

// Someone's finished search for the phrase, in any spelling, had the page among its results.
spec fn has_returned(attempts: [Attempt], phrase: Str, version: Version, doc: Doc) -> Bool {
  any attempt in attempts {
    attempt.version() == version and any step in attempt.steps {
      step.wording.is_finished and step.phrase() == phrase and step.search().results.has(doc)
    }
  }
}

// The attempt made the change, to a phrase that never returned the page in its version.
spec fn made_change(attempt: Attempt, change: Change, attempts: [Attempt]) -> Bool {
  any step in attempt.steps {
    change_from(step, attempt) == change
      and not has_returned(attempts, step.phrase(), attempt.version(), change.doc)
  }
}

// Who made each successful change.
pub fn visitors_by_change(attempts: [Attempt]) -> Map<Change, Set<Int>> {
  claim every change, visitors in result {
    every visitor in visitors {
      any attempt in attempts {
        attempt.visitor() == visitor and made_change(attempt, change, attempts)
      }
    }
  }

  // Nobody else is left out, however they spelt their phrase.
  claim every attempt in attempts {
    every change: Change {
      if made_change(attempt, change, attempts) {
        result.get(change) is some(visitors) and visitors.has(attempt.visitor())
      }
    }
  }

  var votes = List<Vote<Change>>()
  for attempt in attempts {
    for step in attempt.steps {
      change = change_from(step, attempt) else continue
      votes.push(Vote { topic: change, visitor: attempt.visitor() })
    }
  }

  voters_by_topic(votes)
}

pub fn synonyms_in(attempts: [Attempt], settings: Settings) -> List<Synonym> {
  // A synonym is proposed only when several different visitors made the same successful change.
  claim every synonym in result {
    synonym.visitors.size >= max(3, settings.several) and every visitor in synonym.visitors {
      any attempt in attempts {
        attempt.visitor() == visitor and made_change(attempt, synonym.change, attempts)
      }
    }
  }

  claim every i in 1..result.size { result[i - 1].visitors.size >= result[i].visitors.size }

  var synonyms = List<Synonym>()
  for change, visitors in visitors_by_change(attempts) {
    if visitors.size >= settings.several { synonyms.push(describe(change, visitors, attempts)) }
  }

  synonyms.sorted_by(synonym => (-synonym.visitors.size, -synonym.gave_up))
}

fn describe(change: Change, visitors: Set<Int>, attempts: [Attempt]) -> Synonym {
  claim result.change == change and identical(result.visitors, visitors)

  phrases = attempts.filter(attempt => attempt.settled_on == change.doc).flat_map(attempt => {
    attempt.steps.filter(step => change_from(step, attempt) == change).map(step => step.phrase())
  })

  gave_up = attempts.count(it => it.outcome.is_failure and it.phrases.any(p => phrases.has(p)))
  Synonym { change, visitors, phrases: by_frequency(phrases).map(((phrase, _)) => phrase), gave_up }
}

// In the format of Solr and Elasticsearch. The old words stay, since other pages may have them.
pub fn synonyms_file(synonyms: [Synonym]) -> Text {
  lines = synonyms.map(it => "{it.change.from} => {it.change.from}, {it.change.to}\n")
  Set.of(lines).keys().join("")
}
