// What would mislead a writer, and so must never be in a report. These don't restate the rules.
import ../analysis/attempts { Attempt }
import ../analysis/days { Days }
import ../analysis/settings { Settings }
import ../analysis/docs { Doc, Docs, Version }
import ./answers { has_synonym, is_title, leads_to }
import ./buried { Burial, BuriedPage, diggers_of, dug_up }
import ./changes { makers_of }
import ./counting { are_exactly, no_more_than }
import ./families { related_was_tried, was_tried }
import ./history { is_straying }
import ./report { Evidence, had_no_page, makers_on, picked_from, report_on }
import ./returned { has_returned }
import ./synonyms { Synonym }
import ./triers { finders_of }

// One or two people alone in a log can't put anything on a list, however often they come.
pub proof fn two_make_no_finding(
  evidence: Evidence,
  version: Version?,
  days: Days,
  settings: Settings,
  one: Int,
  other: Int,
) {
  spec log = evidence.attempts

  require every attempt in log { attempt.visitor() == one or attempt.visitor() == other }

  claim if report_on(evidence, version, settings, days: days) returns report {
    report.synonyms.size == 0 and report.buried.size == 0 and report.missing.size == 0
  }

  if report_on(evidence, version, settings, days: days) returns report {
    if report.synonyms.first() is some(it) { at_most_two(it.visitors, one, other) }
    if report.buried.first() is some(it) { at_most_two(it.visitors, one, other) }
    if report.missing.first() is some(it) { at_most_two(it.visitors, one, other) }
  }
}

proof fn at_most_two(visitors: Set<Int>, one: Int, other: Int) {
  require every visitor in visitors { visitor == one or visitor == other }
  claim visitors.size <= 2
}

// Picking dates that leave nothing out can't change a list.
pub proof fn whole_range_is_no_range(
  evidence: Evidence,
  version: Version?,
  days: Days,
  settings: Settings,
) {
  require every attempt in evidence.attempts { days.covers(attempt) }

  claim if report_on(evidence, version, settings, days: days) returns report
      and report_on(evidence, version, settings) returns whole {
    identical(report, whole)
  }
}

// On one version, a writer is never told both that a phrase misses a page and that it buries it.
pub proof fn no_synonym_is_buried(
  evidence: Evidence,
  version: Version,
  days: Days,
  settings: Settings,
) {
  spec log = evidence.attempts
  spec docs = evidence.docs
  claim if report_on(evidence, version, settings, days: days) returns report {
    every synonym in report.synonyms {
      every page in report.buried {
        page.burial.doc != synonym.change.doc or not synonym.phrases.has(page.burial.phrase)
      }
    }
  }

  if report_on(evidence, version, settings, days: days) returns report {
    spec picked = picked_from(log, version, days)
    prove every synonym in report.synonyms {
      every page in report.buried {
        page.burial.doc != synonym.change.doc or not synonym.phrases.has(page.burial.phrase)
      }
    } by {
      not_both(synonym, page.burial, picked, log, docs, version)
    }
  }
}

// A phrase that buries a page has returned it, and a synonym's phrases never have.
proof fn not_both(
  synonym: Synonym,
  burial: Burial,
  picked: [Attempt],
  log: [Attempt],
  docs: Docs,
  version: Version,
) {
  require every attempt in picked { log.has(attempt) and attempt.version() == version }
  require synonym.has_true_details(picked, log, docs) and diggers_of(burial, picked).size() > 0
  claim burial.doc != synonym.change.doc or not synonym.phrases.has(burial.phrase)
}

// Nor that a phrase has no page, when another list names one for it that the version has.
pub proof fn missing_is_on_no_other_list(
  evidence: Evidence,
  version: Version,
  days: Days,
  settings: Settings,
) {
  spec log = evidence.attempts
  spec docs = evidence.docs
  claim if report_on(evidence, version, settings, days: days) returns report {
    every subject in report.missing {
      every phrase in subject.phrases {
        (every it in report.synonyms {
          not (it.phrases.has(phrase) and docs.has(version, it.change.doc))
        })
          and every it in report.buried {
            not (it.burial.phrase == phrase and docs.has(version, it.burial.doc))
          }
      }
    }
  }

  if report_on(evidence, version, settings, days: days) returns report {
    spec lost = picked_from(log, version, days).filter(it => had_no_page(it, log, docs))
    prove every subject in report.missing {
      every phrase in subject.phrases { was_tried(phrase, lost) }
    } by {
      related_was_tried(subject.phrases[0], phrase, lost)
    }

    // A phrase that a lost attempt tried leads to no page in this version, and each list's does.
    prove every phrase: Text, doc: Doc {
      if was_tried(phrase, lost) and docs.has(version, doc) { not leads_to(phrase, doc, log) }
    }

    prove every synonym in report.synonyms {
      every phrase: Text {
        if synonym.phrases.has(phrase) { leads_to(phrase, synonym.change.doc, log) }
      }
    } by {
      synonym_leads_to_page(synonym, log, docs, version, days)
    }

    prove every page in report.buried { leads_to(page.burial.phrase, page.burial.doc, log) } by {
      burial_leads_to_page(page, log, version, days)
    }
  }
}

proof fn synonym_leads_to_page(
  synonym: Synonym,
  log: [Attempt],
  docs: Docs,
  version: Version,
  days: Days,
) {
  require synonym.has_true_details(picked_from(log, version, days), log, docs)
    and synonym.visitors.size >= 3
  require are_exactly(synonym.visitors, makers_on(version, days, synonym.change, log))
  claim every phrase: Text {
    if synonym.phrases.has(phrase) { leads_to(phrase, synonym.change.doc, log) }
  }

  no_more_than(synonym.visitors, makers_of(synonym.change, log, log))
  stands_in_whole_log(synonym, picked_from(log, version, days), log, docs)
}

// A synonym for one version's attempts is one for the whole log.
proof fn stands_in_whole_log(synonym: Synonym, picked: [Attempt], log: [Attempt], docs: Docs) {
  require synonym.has_true_details(picked, log, docs)
    and makers_of(synonym.change, log, log).size() >= 3
  require every attempt in picked { log.has(attempt) }
  claim every phrase: Text {
    if synonym.phrases.has(phrase) { has_synonym(phrase, synonym.change.doc, log) }
  }
}

proof fn burial_leads_to_page(page: BuriedPage, log: [Attempt], version: Version, days: Days) {
  require page.visitors.size >= 3
  require are_exactly(page.visitors, diggers_of(page.burial, picked_from(log, version, days)))
  claim leads_to(page.burial.phrase, page.burial.doc, log)

  // Whoever dug the page up had tried its phrase, and so is among that phrase's finders.
  prove every attempt in log {
    not dug_up(attempt, page.burial) or attempt.phrases.has(page.burial.phrase)
  }

  prove every visitor in page.visitors {
    any attempt in log {
      attempt.visitor() == visitor and dug_up(attempt, page.burial)
    }
  }

  no_more_than(page.visitors, finders_of(page.burial.phrase, page.burial.doc, log))
}

// Nor are they sent to another version for a page that this one has.
pub proof fn elsewhere_is_not_here(
  evidence: Evidence,
  version: Version,
  days: Days,
  settings: Settings,
) {
  spec log = evidence.attempts
  spec docs = evidence.docs
  claim if report_on(evidence, version, settings, days: days) returns report {
    every subject in report.missing {
      every doc in subject.elsewhere { not docs.has(version, doc) }
    }
  }

  if report_on(evidence, version, settings, days: days) returns report {
    spec lost = picked_from(log, version, days).filter(it => had_no_page(it, log, docs))
    prove every subject in report.missing { was_tried(subject.phrases[0], lost) }
  }
}

// Nor are they told to write a page that this version has under that very title.
pub proof fn no_title_is_missing(
  evidence: Evidence,
  version: Version,
  days: Days,
  settings: Settings,
  doc: Doc,
) {
  spec log = evidence.attempts
  spec docs = evidence.docs

  require docs.has(version, doc)

  claim if report_on(evidence, version, settings, days: days) returns report {
    every subject in report.missing {
      every phrase in subject.phrases { not is_title(phrase, doc, log) }
    }
  }

  if report_on(evidence, version, settings, days: days) returns report {
    spec lost = picked_from(log, version, days).filter(it => had_no_page(it, log, docs))
    prove every subject in report.missing {
      every phrase in subject.phrases { was_tried(phrase, lost) }
    } by {
      related_was_tried(subject.phrases[0], phrase, lost)
    }

    prove every attempt in lost {
      every phrase in attempt.phrases { not leads_to(phrase, doc, log) }
    }

    prove every subject in report.missing {
      every phrase in subject.phrases { not leads_to(phrase, doc, log) }
    }
  }
}

// A few who move on to something else never give a phrase a synonym, or a page. Only the page's
// own title can do that in spite of them.
pub proof fn straying_gives_nothing(
  evidence: Evidence,
  version: Version?,
  days: Days,
  settings: Settings,
  phrase: Text,
  doc: Doc,
) {
  spec log = evidence.attempts

  require is_straying(phrase, doc, log)

  claim leads_to(phrase, doc, log) == is_title(phrase, doc, log)
  claim if report_on(evidence, version, settings, days: days) returns report {
    every it in report.synonyms { it.change.doc != doc or not it.phrases.has(phrase) }
  }
}
