// The three lists together.
import ../analysis/attempts { Attempt }
import ../analysis/settings { Settings }
import ../sample/docs { Version }
import ./answers { Answers }
import ./buried { BuriedPage, buried_pages_in }
import ./missing { Subject, missing_subjects_in }
import ./synonyms { Change, Synonym, synonyms_in, visitors_by_change }

pub data Report {
  synonyms: List<Synonym>,
  // How many successful changes had too few visitors to be proposed.
  held_back: Int,
  buried: List<BuriedPage>,
  missing: List<Subject>,
}

// It takes a version and no other filter. Among failed attempts alone, every page seems missing.
pub fn report_on(all_attempts: [Attempt], version: Version?, settings: Settings) -> Report {
  attempts = all_attempts.filter(attempt => version is none or version == attempt.version())
  synonyms = synonyms_in(attempts, settings)
  Report {
    held_back: visitors_by_change(attempts).size - synonyms.size,
    synonyms,
    buried: buried_pages_in(attempts, settings),
    missing: missing_subjects_in(attempts, Answers(all_attempts), settings),
  }
}

// What the lists have to say about one phrase.
pub fn Report.verdicts_on(self, phrase: Str) -> List<Text> {
  var verdicts = List<Text>()
  for synonym in @synonyms {
    if not synonym.phrases.has(phrase) { continue }
    Change { from, to, doc } = copy synonym.change
    verdicts.push("The answer is in {doc.title}, which says “{to}” where people type “{from}”.")
  }

  for page in @buried {
    if page.burial.phrase == phrase {
      verdicts.push("The answer is in {page.burial.doc.title}, which is too far down the results.")
    }
  }

  if @missing.first_where(subject => subject.phrases.has(phrase)) is some(subject) {
    verdicts.push(match subject.elsewhere {
      some(doc) => "The answer is in {doc.title}, which not every version has."
      none => "No page seems to have the answer."
    })
  }

  verdicts
}
