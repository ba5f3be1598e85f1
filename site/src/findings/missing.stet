// Finds the subjects that seem to have no page at all.
import ../analysis/attempts { Attempt }
import ../analysis/settings { Settings }
import ../sample/docs { Doc }
import ./answers { Answers }
import ./families { Families }
import ./votes { Vote, by_frequency, voters_by_topic }

pub data Subject {
  // The one that most attempts began with is first, and names the subject.
  phrases: List<Text>,
  visitors: Set<Int>,
  // A page that answers it in other versions.
  elsewhere: Doc?,
}

// The visitor gave up, and nothing that they tried has a page in their version.
fn is_lost(attempt: Attempt, answers: Answers) -> Bool {
  attempt.outcome.is_failure
    and not attempt.phrases.any(phrase => answers.has_page(phrase, attempt.version()))
}

// `answers` should come from the whole log, even if `attempts` are only those of one version.
pub fn missing_subjects_in(
  attempts: [Attempt],
  answers: Answers,
  settings: Settings,
) -> List<Subject> {
  // Several visitors are behind each subject, and each gave up with no page to be found.
  claim every subject in result {
    subject.visitors.size >= settings.several and every visitor in subject.visitors {
      any attempt in attempts { attempt.visitor() == visitor and is_lost(attempt, answers) }
    }
  }

  claim every i in 1..result.size { result[i - 1].visitors.size >= result[i].visitors.size }

  lost = attempts.filter(attempt => is_lost(attempt, answers))
  families = Families(lost)
  var subjects = List<Subject>()
  for family, visitors in visitors_by_family(lost, families) {
    if visitors.size < settings.several { continue }
    phrases = phrases_of(family, lost, families)
    subjects.push(Subject { phrases, visitors, elsewhere: answers.to(phrases[0]).first() })
  }

  subjects.sorted_by(subject => -subject.visitors.size)
}

// An attempt belongs to the family of the phrase that it began with.
fn visitors_by_family(attempts: [Attempt], families: Families) -> Map<Int, Set<Int>> {
  claim every _, visitors in result {
    every visitor in visitors {
      any attempt in attempts { attempt.visitor() == visitor }
    }
  }

  var votes = List<Vote<Int>>()
  for attempt in attempts {
    votes.push(Vote { topic: families.of(attempt.phrases[0]), visitor: attempt.visitor() })
  }

  voters_by_topic(votes)
}

fn phrases_of(family: Int, attempts: [Attempt], families: Families) -> List<Text> {
  tried =
    attempts.flat_map(attempt => attempt.phrases).filter(phrase => families.of(phrase) == family)
  phrases = by_frequency(tried).map(((phrase, _)) => phrase)
  phrases.sorted_by(phrase => -attempts.count(attempt => attempt.phrases[0] == phrase))
}
