// The three lists together.
import ../analysis/attempts { Attempt }
import ../analysis/days { Days }
import ../analysis/settings { Settings }
import ../analysis/docs { Doc, Docs, Version }
import ./answers { Answers, leads_to }
import ./buried { Burial, BuriedPage, buried_pages_in, diggers_of }
import ./changes { Change, makers_of }
import ./counting { are_exactly }
import ./detours { is_main_detour }
import ./history { History }
import ./missing { Subject, are_subjects_of, is_lost, missing_subjects_in }
import ./synonyms { Synonym, changes_held_back, synonyms_in }

// All that's the same whichever version and days are picked, so that it's worked out only once.
pub type Evidence {
  pub readonly attempts: List<Attempt>,
  pub readonly docs: Docs,
  history: History,
  answers: Answers,
}
  claim identical(@history.log, @attempts)
  claim every phrase: Text, doc: Doc {
    @answers.to(phrase).has(doc) == leads_to(phrase, doc, @attempts)
  }

pub fn Evidence.new(attempts: [Attempt], docs: Docs) -> Evidence {
  claim identical(result.attempts, attempts) and identical(result.docs, docs)

  history = History(attempts)
  Evidence { attempts, docs, answers: Answers(attempts, history, docs), history }
}

pub data Report {
  synonyms: List<Synonym>,
  // How many successful changes had too few visitors to be proposed.
  held_back: Int,
  buried: List<BuriedPage>,
  missing: List<Subject>,
}

pub spec fn picked_from(all_attempts: [Attempt], version: Version?, days: Days) -> [Attempt] {
  all_attempts.filter(attempt => {
    (version is not some(picked) or attempt.version() == picked) and days.counts(attempt)
  })
}

// Those who made the change on that version and those days, judged by the whole log.
pub spec fn makers_on(
  version: Version?,
  days: Days,
  change: Change,
  all_attempts: [Attempt],
) -> SpecSet<Int> {
  makers_of(change, picked_from(all_attempts, version, days), all_attempts)
}

// The visitor gave up, and the whole log shows no page in their version for any of their phrases.
pub spec fn had_no_page(attempt: Attempt, all_attempts: [Attempt], docs: Docs) -> Bool {
  attempt.outcome.is_failure and every phrase in attempt.phrases {
    every doc: Doc {
      not (leads_to(phrase, doc, all_attempts) and docs.has(attempt.version(), doc))
    }
  }
}

// It takes a version and days, and no other filter. Among failed attempts alone, every page seems
// missing.
pub fn report_on(
  evidence: Evidence,
  version: Version?,
  settings: Settings,
  days: Days = Days {},
) -> Report {
  spec all_attempts = evidence.attempts
  spec docs = evidence.docs
  spec picked = picked_from(all_attempts, version, days)

  // Each list has just what enough of the picked visitors are behind, with just those visitors.
  claim every synonym in result.synonyms {
    synonym.visitors.size >= settings.several
      and are_exactly(synonym.visitors, makers_on(version, days, synonym.change, all_attempts))
  }

  claim every change: Change {
    if makers_on(version, days, change, all_attempts).size() >= settings.several {
      any synonym in result.synonyms { synonym.change == change }
    }
  }

  claim every page in result.buried {
    page.visitors.size >= settings.several
      and are_exactly(page.visitors, diggers_of(page.burial, picked))
  }

  claim every burial: Burial {
    if diggers_of(burial, picked).size() >= settings.several {
      any page in result.buried { page.burial == burial }
    }
  }

  claim are_subjects_of(
    result.missing,
    picked.filter(it => had_no_page(it, all_attempts, docs)),
    settings,
  )

  // The details beside each finding are from that version and those days too.
  claim every synonym in result.synonyms { synonym.has_true_details(picked, all_attempts, docs) }
  claim every page in result.buried { page.has_true_details(picked) }

  // A subject names just the pages that other versions have for it.
  claim every subject in result.missing {
    every doc: Doc {
      subject.elsewhere.has(doc) == leads_to(subject.phrases[0], doc, all_attempts)
    }
  }

  // Where a subject's visitors strayed to is from the whole log.
  claim every it in result.missing { is_main_detour(it.detour, it.phrases, all_attempts, docs) }

  // A change is held back if somebody made it, but too few.
  claim any held: List<Change> {
    held.size == result.held_back and held.all_distinct(it => it) and every change: Change {
      held.has(change)
        == (0 < makers_on(version, days, change, all_attempts).size() < settings.several)
    }
  }

  // Nothing is listed twice, and the most visitors come first.
  claim result.synonyms.all_distinct(it => it.change)
    and result.buried.all_distinct(it => it.burial)
  claim is_falling(result.synonyms.map(it => it.visitors.size))
  claim is_falling(result.buried.map(it => it.visitors.size))
  claim is_falling(result.missing.map(it => it.visitors.size))

  attempts = evidence.attempts.filter(attempt => {
    (version is none or version == attempt.version()) and days.counts(attempt)
  })

  prove identical(attempts, picked)
  history = evidence.history
  answers = evidence.answers
  prove every attempt in attempts {
    is_lost(attempt, answers, docs) == had_no_page(attempt, all_attempts, docs)
  }

  held = changes_held_back(attempts, history, settings)
  Report {
    synonyms: synonyms_in(attempts, history, evidence.docs, settings),
    held_back: held.size,
    buried: buried_pages_in(attempts, settings),
    missing: missing_subjects_in(attempts, answers, history, evidence.docs, settings),
  }
}

spec fn is_falling(counts: [Int]) -> Bool {
  every i in 1..counts.size { counts[i - 1] >= counts[i] }
}

// What the lists have to say about one phrase.
pub fn Report.verdicts_on(self, phrase: Str, docs: Docs) -> List<Text> {
  var verdicts = List<Text>()
  for synonym in @synonyms {
    if not synonym.phrases.has(phrase) { continue }
    Change { from, to, doc } = copy synonym.change
    verdicts.push(
      "The answer is in {docs.name(doc)}, which says “{to}” where people type “{from}”."
    )
  }

  for page in @buried {
    if page.burial.phrase == phrase {
      verdicts.push(
        "The answer is in {docs.name(page.burial.doc)}, which is too far down the results."
      )
    }
  }

  if @missing.first_where(subject => subject.phrases.has(phrase)) is some(subject) {
    if subject.elsewhere.is_empty() { verdicts.push("No page seems to have the answer.") }
    for doc in subject.elsewhere {
      verdicts.push("The answer is in {docs.name(doc)}, which not every version has.")
    }
  }

  verdicts
}
