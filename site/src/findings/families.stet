// Gathers the phrases that people reworded into each other, since they're about one subject.
import ../analysis/attempts { Attempt }
import ./counting { are_exactly, visitors_who }
import ./triers { triers_by_phrase, triers_of }
import ./votes { Vote, voters_by_topic }

// Two phrases are one subject if this many visitors went from one to the other, and they're one in
// five of those who tried the rarer. Fewer may only have moved on to something else.
const visitors_for_link = 2
const share_for_link = 5

spec fn went_between(attempt: Attempt, one: Text, other: Text) -> Bool {
  opaque
  any i in 1..attempt.phrases.size {
    (from, to) = (attempt.phrases[i - 1], attempt.phrases[i])
    (from == one and to == other) or (from == other and to == one)
  }
}

spec fn linkers_of(one: Text, other: Text, attempts: [Attempt]) -> SpecSet<Int> {
  visitors_who(attempts, attempt => went_between(attempt, one, other))
}

// Two different visitors went straight from one phrase to the other, in either direction, and
// they're one in five of the rarer phrase's visitors. A link is named in alphabetical order.
spec fn are_linked(one: Text, other: Text, attempts: [Attempt]) -> Bool {
  opaque
  linkers = linkers_of(one, other, attempts).size()
  rarer = min(triers_of(one, attempts).size(), triers_of(other, attempts).size())
  one <= other and linkers >= 2 and 5 * linkers >= rarer
}

spec fn cuts_no_link(side: SpecSet<Text>, attempts: [Attempt]) -> Bool {
  every one: Text, other: Text {
    if are_linked(one, other, attempts) { side.has(one) == side.has(other) }
  }
}

// A chain of links joins the two phrases, so they can't be put on two sides without cutting one.
pub spec fn are_related(one: Text, other: Text, attempts: [Attempt]) -> Bool {
  opaque
  every side: SpecSet<Text> {
    if cuts_no_link(side, attempts) { side.has(one) == side.has(other) }
  }
}

pub spec fn was_tried(phrase: Text, attempts: [Attempt]) -> Bool {
  any attempt in attempts { attempt.phrases.has(phrase) }
}

// No link leads out of the phrases that were tried.
pub proof fn related_was_tried(one: Text, other: Text, attempts: [Attempt]) {
  claim if was_tried(one, attempts) and are_related(one, other, attempts) {
    was_tried(other, attempts)
  }

  spec tried = SpecSet.of(attempts.flat_map(attempt => attempt.phrases))
  prove cuts_no_link(tried, attempts)
}

// Gives the same number to phrases that are related.
pub type Families { numbers: Map<Text, Int> }

pub spec fn Families.are_those_of(self, attempts: [Attempt]) -> Bool {
  (every phrase: Text { @numbers.has(phrase) == was_tried(phrase, attempts) })
    and every one, number in @numbers {
      every other: Text {
        (@numbers.get(other) == number) == are_related(one, other, attempts)
      }
    }
}

pub fn Families.new(attempts: [Attempt]) -> Families {
  claim result.are_those_of(attempts)

  var families = Families { numbers: numbered_phrases(attempts) }
  links = links_in(attempts)
  for i, (one, other) in links {
    invariant every phrase: Text { families.numbers.has(phrase) == was_tried(phrase, attempts) }
    invariant every (a, b) in links[..i] { families.numbers.get(a) == families.numbers.get(b) }
    invariant every a, number in families.numbers {
      every b, same in families.numbers { same != number or are_related(a, b, attempts) }
    }

    families.merge(one, other)
  }

  // No link leaves a number's phrases, so no chain of them does.
  prove every one, number in families.numbers {
    every other: Text {
      if are_related(one, other, attempts) { families.numbers.get(other) == number }
    }
  } by {
    spec side = SpecSet.of(families.numbers.keys().filter(it => families.numbers.get(it) == number))
    prove cuts_no_link(side, attempts)
  }

  families
}

fn numbered_phrases(attempts: [Attempt]) -> Map<Text, Int> {
  claim every phrase: Text { result.has(phrase) == was_tried(phrase, attempts) }
  claim every one, number in result {
    every other, same in result { same != number or one == other }
  }

  var numbers = Map<Text, Int>()
  for phrase in attempts.flat_map(attempt => attempt.phrases) {
    invariant every _, number in numbers { number < numbers.size }

    if not numbers.has(phrase) { numbers[phrase] = numbers.size }
  }

  numbers
}

fn links_in(attempts: [Attempt]) -> List<(Text, Text)> {
  claim every one: Text, other: Text {
    result.has((one, other)) == are_linked(one, other, attempts)
  }

  votes = attempts.flat_map(rewordings_in)
  prove every attempt in attempts {
    every one: Text, other: Text {
      if one <= other and went_between(attempt, one, other) {
        votes.has(Vote { topic: (one, other), visitor: attempt.visitor() })
      }
    }
  }

  prove every one: Text, other: Text {
    every visitor in linkers_of(one, other, attempts).keys() {
      other < one or votes.has(Vote { topic: (one, other), visitor })
    }
  }

  prove every vote in votes { vote.topic.0 <= vote.topic.1 }
  voters = voters_by_topic(votes)
  prove every pair, _ in voters { pair.0 <= pair.1 }
  prove every (one, other), visitors in voters {
    one <= other and are_exactly(visitors, linkers_of(one, other, attempts))
  }

  prove every one: Text, other: Text {
    if one <= other and linkers_of(one, other, attempts).size() > 0 { voters.has((one, other)) }
  }

  triers = triers_by_phrase(attempts)
  prove every phrase, visitors in triers { visitors.size == triers_of(phrase, attempts).size() }
  prove every (one, other), visitors in voters {
    visitors.size == linkers_of(one, other, attempts).size()
  }

  var links = List<(Text, Text)>()
  for (one, other), linkers in voters {
    invariant every a: Text, b: Text {
      links.has((a, b)) == (not _rest.has((a, b)) and are_linked(a, b, attempts))
    }

    rarer = min(triers[one].size, triers[other].size)
    if linkers.size >= visitors_for_link and linkers.size * share_for_link >= rarer {
      links.push((one, other))
    }
  }

  links
}

// Each pair is in alphabetical order, since the direction doesn't matter.
fn rewordings_in(attempt: Attempt) -> List<Vote<(Text, Text)>> {
  claim every vote in result {
    vote.visitor == attempt.visitor()
      and vote.topic.0 <= vote.topic.1
      and went_between(attempt, vote.topic.0, vote.topic.1)
  }

  claim every one: Text, other: Text {
    if one <= other and went_between(attempt, one, other) {
      result.has(Vote { topic: (one, other), visitor: attempt.visitor() })
    }
  }

  List.filled_by(max(0, attempt.phrases.size - 1), i => {
    (from, to) = (attempt.phrases[i], attempt.phrases[i + 1])
    Vote { topic: if from < to { (from, to) } else { (to, from) }, visitor: attempt.visitor() }
  })
}

pub spec fn Families.number_of(self, phrase: Text) -> Int? { @numbers.get(phrase) }

pub fn Families.of(self, phrase: Str) -> Int { @numbers[phrase] }

fn Families.merge(edit self, one: Str, other: Str) {
  claim (old @numbers).has(one) and (old @numbers).has(other)
  claim every phrase: Text {
    @numbers.get(phrase)
      == if (old @numbers).get(phrase) == (old @numbers).get(other) {
        (old @numbers).get(one)
      } else {
        (old @numbers).get(phrase)
      }
  }

  (kept, merged) = (@of(one), @of(other))
  for _, edit number in @numbers {
    if number == merged { number = kept }
  }
}
