// What would mislead a writer, and so must never be in a report. These don't restate the rules.
import ../analysis/attempts { Attempt }
import ../analysis/settings { Settings }
import ../sample/docs { Version, has_doc }
import ./buried { Burial, diggers_of }
import ./families { was_tried }
import ./report { had_no_page, on_version, report_on }
import ./returned { has_returned }
import ./synonyms { Synonym }

// One or two people can't put anything on a list, however often they come.
pub proof fn two_make_no_finding(
  log: [Attempt],
  version: Version?,
  settings: Settings,
  one: Int,
  other: Int,
) {
  require every attempt in log { attempt.visitor() == one or attempt.visitor() == other }
  claim if report_on(log, version, settings) returns report {
    report.synonyms.size == 0 and report.buried.size == 0 and report.missing.size == 0
  }

  if report_on(log, version, settings) returns report {
    if report.synonyms.first() is some(it) { at_most_two(it.visitors, one, other) }
    if report.buried.first() is some(it) { at_most_two(it.visitors, one, other) }
    if report.missing.first() is some(it) { at_most_two(it.visitors, one, other) }
  }
}

proof fn at_most_two(visitors: Set<Int>, one: Int, other: Int) {
  require every visitor in visitors { visitor == one or visitor == other }
  claim visitors.size <= 2
}

// On one version, a writer is never told both that a phrase misses a page and that it buries it.
pub proof fn no_synonym_is_buried(log: [Attempt], version: Version, settings: Settings) {
  claim if report_on(log, version, settings) returns report {
    every synonym in report.synonyms {
      every page in report.buried {
        page.burial.doc != synonym.change.doc or not synonym.phrases.has(page.burial.phrase)
      }
    }
  }

  if report_on(log, version, settings) returns report {
    spec picked = on_version(log, version)
    prove every synonym in report.synonyms {
      every page in report.buried {
        page.burial.doc != synonym.change.doc or not synonym.phrases.has(page.burial.phrase)
      }
    } by {
      not_both(synonym, page.burial, picked, version)
    }
  }
}

// A phrase that buries a page has returned it, and a synonym's phrases never have.
proof fn not_both(synonym: Synonym, burial: Burial, picked: [Attempt], version: Version) {
  require every attempt in picked { attempt.version() == version }
  require synonym.has_true_details(picked) and diggers_of(burial, picked).size() > 0
  claim burial.doc != synonym.change.doc or not synonym.phrases.has(burial.phrase)
}

// Nor that a phrase has no page, when another list names one for it that the version has.
pub proof fn missing_is_on_no_other_list(log: [Attempt], version: Version, settings: Settings) {
  claim if report_on(log, version, settings) returns report {
    every subject in report.missing {
      every phrase in subject.phrases {
        (every it in report.synonyms {
          not (it.phrases.has(phrase) and has_doc(version, it.change.doc))
        })
          and every it in report.buried {
            not (it.burial.phrase == phrase and has_doc(version, it.burial.doc))
          }
      }
    }
  }
}

// Nor are they sent to another version for a page that this one has.
pub proof fn elsewhere_is_not_here(log: [Attempt], version: Version, settings: Settings) {
  claim if report_on(log, version, settings) returns report {
    every subject in report.missing {
      subject.elsewhere is not some(doc) or not has_doc(version, doc)
    }
  }

  if report_on(log, version, settings) returns report {
    spec lost = on_version(log, version).filter(it => had_no_page(it, log))
    prove every subject in report.missing { was_tried(subject.phrases[0], lost) }
  }
}
