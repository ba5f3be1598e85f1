// Finds the subjects that seem to have no page at all.
import ../analysis/attempts { Attempt }
import ../analysis/settings { Settings }
import ../sample/docs { Doc }
import ./answers { Answers }
import ./votes { Vote, by_frequency, voters_by_topic }

// Two phrases are one subject if this many visitors went from one to the other.
const visitors_for_link = 2

pub data Subject {
  // The one that most attempts began with is first, and names the subject.
  phrases: List<Text>,
  visitors: Set<Int>,
  // A page that answers it in other versions.
  elsewhere: Doc?,
}

// The visitor gave up, and nothing that they tried has a page in their version.
fn is_lost(attempt: Attempt, answers: Answers) -> Bool {
  attempt.outcome.is_failure
    and not attempt.phrases.any(phrase => answers.has_page(phrase, attempt.version()))
}

// `answers` should come from the whole log, even if `attempts` are only those of one version.
pub fn missing_subjects_in(
  attempts: [Attempt],
  answers: Answers,
  settings: Settings,
) -> List<Subject> {
  // Several visitors are behind each subject, and each gave up with no page to be found.
  claim every subject in result {
    subject.visitors.size >= settings.several and every visitor in subject.visitors {
      any attempt in attempts { attempt.visitor() == visitor and is_lost(attempt, answers) }
    }
  }

  claim every i in 1..result.size { result[i - 1].visitors.size >= result[i].visitors.size }

  lost = attempts.filter(attempt => is_lost(attempt, answers))
  families = Families(lost)
  var subjects = List<Subject>()
  for family, visitors in families.visitors_in(lost) {
    if visitors.size < settings.several { continue }
    phrases = families.phrases_of(family, lost)
    subjects.push(Subject { phrases, visitors, elsewhere: answers.to(phrases[0]).first() })
  }

  subjects.sorted_by(subject => -subject.visitors.size)
}

// Gives the same number to phrases that people reworded into each other.
type Families { numbers: Map<Text, Int> }

fn Families.new(attempts: [Attempt]) -> Families {
  var numbers = Map<Text, Int>(), links = List<Vote<(Text, Text)>>()
  for attempt in attempts {
    for i, phrase in attempt.phrases {
      if not numbers.has(phrase) { numbers[phrase] = numbers.size }
      previous = attempt.phrases.get(i - 1) else continue
      pair = if previous < phrase { (previous, phrase) } else { (phrase, previous) }
      links.push(Vote { topic: pair, visitor: attempt.visitor() })
    }
  }

  var families = Families { numbers }
  for (one, other), visitors in voters_by_topic(links) {
    if visitors.size >= visitors_for_link { families.merge(one, other) }
  }

  families
}

fn Families.of(self, phrase: Str) -> Int { @numbers[phrase] }

fn Families.merge(edit self, one: Str, other: Str) {
  (kept, merged) = (@of(one), @of(other))
  for _, edit number in @numbers {
    if number == merged { number = kept }
  }
}

// An attempt belongs to the family of the phrase that it began with.
fn Families.visitors_in(self, attempts: [Attempt]) -> Map<Int, Set<Int>> {
  claim every _, visitors in result {
    every visitor in visitors {
      any attempt in attempts { attempt.visitor() == visitor }
    }
  }

  var votes = List<Vote<Int>>()
  for attempt in attempts {
    votes.push(Vote { topic: @of(attempt.phrases[0]), visitor: attempt.visitor() })
  }

  voters_by_topic(votes)
}

fn Families.phrases_of(self, family: Int, attempts: [Attempt]) -> List<Text> {
  tried = attempts.flat_map(attempt => attempt.phrases).filter(phrase => @of(phrase) == family)
  phrases = by_frequency(tried).map(((phrase, _)) => phrase)
  phrases.sorted_by(phrase => -attempts.count(attempt => attempt.phrases[0] == phrase))
}
