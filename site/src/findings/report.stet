// The three lists together.
import ../analysis/attempts { Attempt }
import ../analysis/settings { Settings }
import ../sample/docs { Version }
import ./answers { Answers }
import ./buried { BuriedPage, buried_pages_in }
import ./missing { Subject, missing_subjects_in }
import ./synonyms { Synonym, synonyms_in, visitors_by_change }

pub data Report {
  synonyms: List<Synonym>,
  // How many successful changes had too few visitors to be proposed.
  held_back: Int,
  buried: List<BuriedPage>,
  missing: List<Subject>,
}

// It takes a version and no other filter. Among failed attempts alone, every page seems missing.
pub fn report_on(all_attempts: [Attempt], version: Version?, settings: Settings) -> Report {
  attempts = all_attempts.filter(attempt => version is none or version == attempt.version())
  synonyms = synonyms_in(attempts, settings)
  Report {
    held_back: visitors_by_change(attempts).size - synonyms.size,
    synonyms,
    buried: buried_pages_in(attempts, settings),
    missing: missing_subjects_in(attempts, Answers(all_attempts), settings),
  }
}
