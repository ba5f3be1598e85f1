// Finds the subjects that seem to have no page at all.
import ../analysis/attempts { Attempt }
import ../analysis/settings { Settings }
import ../analysis/docs { Doc, Docs }
import ./answers { Answers }
import ./counting { are_exactly, visitors_who }
import ./detours { Detour, is_main_detour, main_detour }
import ./families { Families, are_related, was_tried }
import ./groups { Groups, grouped }
import ./history { History }
import ./votes { Vote, commonest_first, voters_by_topic }

pub data Subject {
  // The one that most attempts began with is first, and names the subject.
  phrases: List<Text>,
  visitors: Set<Int>,
  // The pages that answer it in other versions.
  elsewhere: List<Doc>,
  // A page that several strayed to from its phrases, in the whole log.
  detour: Detour?,
}

// The visitor gave up, and nothing that they tried has a page in their version.
pub fn is_lost(attempt: Attempt, answers: Answers, docs: Docs) -> Bool {
  attempt.outcome.is_failure
    and not attempt.phrases.any(phrase => answers.has_page(phrase, attempt.version(), docs))
}

// Those who began a lost attempt with the phrase, or with one that's related to it.
pub spec fn seekers_of(phrase: Text, lost: [Attempt]) -> SpecSet<Int> {
  visitors_who(
    lost,
    attempt => attempt.phrases.size > 0 and are_related(attempt.phrases[0], phrase, lost),
  )
}

// The subject has just the phrases that are related to its name, and just their visitors.
spec fn is_subject(subject: Subject, lost: [Attempt]) -> Bool {
  opaque
  name = subject.phrases.first() else return false
  was_tried(name, lost)
    and are_exactly(subject.visitors, seekers_of(name, lost))
    and (every phrase: Text {
      subject.phrases.has(phrase) == are_related(name, phrase, lost)
    })
    and every phrase in subject.phrases { began_with(phrase, lost) <= began_with(name, lost) }
}

spec fn began_with(phrase: Text, attempts: [Attempt]) -> Int {
  attempts.count(attempt => attempt.phrases.first() == phrase)
}

// The list has each subject that enough of the lost attempts' visitors were after, and no other.
pub spec fn are_subjects_of(subjects: [Subject], lost: [Attempt], settings: Settings) -> Bool {
  (every subject in subjects {
    subject.visitors.size >= settings.several and is_subject(subject, lost)
  })
    and (every phrase: Text {
      if seekers_of(phrase, lost).size() >= settings.several {
        any subject in subjects { subject.phrases.has(phrase) }
      }
    })
    and every i in 0..subjects.size {
      every j in 0..i {
        every phrase in subjects[i].phrases { not subjects[j].phrases.has(phrase) }
      }
    }
}

// `answers` and `history` should come from the whole log, even if `attempts` are only those of one
// version.
pub fn missing_subjects_in(
  attempts: [Attempt],
  answers: Answers,
  history: History,
  docs: Docs,
  settings: Settings,
) -> List<Subject> {
  // Several visitors are behind each subject, and each gave up with no page to be found.
  claim every subject in result {
    subject.visitors.size >= settings.several and every visitor in subject.visitors {
      any attempt in attempts {
        attempt.visitor() == visitor and is_lost(attempt, answers, docs)
      }
    }
  }

  claim are_subjects_of(
    result,
    attempts.filter(attempt => is_lost(attempt, answers, docs)),
    settings,
  )
  claim every subject in result { subject.elsewhere == answers.to(subject.phrases[0]) }
  claim every subject in result {
    is_main_detour(subject.detour, subject.phrases, history.log, docs)
  }

  claim every i in 1..result.size { result[i - 1].visitors.size >= result[i].visitors.size }

  lost = attempts.filter(attempt => is_lost(attempt, answers, docs))
  families = Families(lost)
  voters = visitors_by_family(lost, families)
  tried = phrases_by_family(lost, families)
  by_opener = attempts_by_opener(lost)
  var subjects = List<Subject>()
  for family, visitors in voters {
    invariant every subject in subjects {
      subject.visitors.size >= settings.several and is_subject(subject, lost)
    }

    invariant every subject in subjects {
      every visitor in subject.visitors {
        any attempt in lost { attempt.visitor() == visitor }
      }
    }

    invariant every subject in subjects {
      subject.phrases.size > 0 and subject.elsewhere == answers.to(subject.phrases[0])
    }

    invariant every phrase: Text {
      (any subject in subjects { subject.phrases.has(phrase) })
        == (families.number_of(phrase) is some(done)
          and not _rest.has(done)
          and voters.get(done) is some(all)
          and all.size >= settings.several)
    }

    invariant every i in 0..subjects.size {
      every j in 0..i {
        every phrase in subjects[i].phrases { not subjects[j].phrases.has(phrase) }
      }
    }

    if visitors.size < settings.several { continue }
    phrases = phrases_of(tried.at(family), by_opener)
    prove every phrase: Text {
      phrases.has(phrase) == (families.number_of(phrase) == family)
    }

    prove every phrase in phrases { began_with(phrase, lost) <= began_with(phrases[0], lost) }
    elsewhere = answers.to(phrases[0])
    detour = main_detour(phrases, history, docs)
    subjects.push(Subject { phrases, visitors, elsewhere, detour })
  }

  subjects.sorted_by(subject => -subject.visitors.size)
}

// An attempt belongs to the family of the phrase that it began with.
fn visitors_by_family(attempts: [Attempt], families: Families) -> Map<Int, Set<Int>> {
  proved require families.are_those_of(attempts)
  claim every phrase: Text {
    if families.number_of(phrase) is some(family) and result.get(family) is some(visitors) {
      are_exactly(visitors, seekers_of(phrase, attempts))
    } else {
      seekers_of(phrase, attempts).size() == 0
    }
  }

  claim every _, visitors in result {
    every visitor in visitors {
      any attempt in attempts { attempt.visitor() == visitor }
    }
  }

  var votes = List<Vote<Int>>()
  for i, attempt in attempts {
    invariant every done in attempts[..i] {
      done.phrases.size > 0
        and families.number_of(done.phrases[0]) is some(topic)
        and votes.has(Vote { topic, visitor: done.visitor() })
    }

    votes.push(Vote { topic: families.of(attempt.phrases[0]), visitor: attempt.visitor() })
  }

  prove every phrase: Text {
    every visitor in seekers_of(phrase, attempts).keys() {
      families.number_of(phrase) is some(topic) and votes.has(Vote { topic, visitor })
    }
  }

  prove every phrase: Text {
    every vote in votes {
      families.number_of(phrase) != vote.topic or seekers_of(phrase, attempts).has(vote.visitor)
    }
  }

  voters_by_topic(votes)
}

// A phrase is there as often as it was tried.
fn phrases_by_family(attempts: [Attempt], families: Families) -> Groups<Int, Text> {
  proved require families.are_those_of(attempts)
  claim every family: Int, phrase: Text {
    result.at(family).has(phrase) == (families.number_of(phrase) == family)
  }

  grouped(attempts.flat_map(attempt => attempt.phrases), phrase => [families.of(phrase)])
}

fn attempts_by_opener(attempts: [Attempt]) -> Groups<Text, Attempt> {
  claim every phrase: Text { result.at(phrase).size == began_with(phrase, attempts) }

  grouped(attempts, attempt => if attempt.phrases.first() is some(first) { [first] } else { [] })
}

// Those that the most attempts began with are first.
fn phrases_of(tried: [Text], by_opener: Groups<Text, Attempt>) -> List<Text> {
  claim every phrase: Text { result.has(phrase) == tried.has(phrase) }
  claim every phrase in result { by_opener.at(phrase).size <= by_opener.at(result[0]).size }

  commonest_first(tried).sorted_by(phrase => -by_opener.at(phrase).size)
}
