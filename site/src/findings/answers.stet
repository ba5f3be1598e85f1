// Works out which phrases do have a page, from where the people who tried them ended up.
import ../analysis/attempts { Attempt }
import ../sample/docs { Doc, Version, has_doc }
import ./votes { Vote, voters_by_topic }

// A page answers a phrase if this many who tried the phrase settled there, or one in five of them.
// Fewer may be chance, since people give up on one thing and go straight on to another.
const enough_finders = 3
const enough_share = 5

pub type Answers { docs: Map<Text, List<Doc>> }

pub fn Answers.new(attempts: [Attempt]) -> Answers {
  var tries = List<Vote<Text>>(), finds = List<Vote<(Text, Doc)>>()
  for attempt in attempts {
    for phrase in attempt.phrases {
      tries.push(Vote { topic: phrase, visitor: attempt.visitor() })
      if attempt.settled_on is some(doc) {
        finds.push(Vote { topic: (phrase, doc), visitor: attempt.visitor() })
      }
    }
  }

  triers = voters_by_topic(tries)
  var docs = Map<Text, List<Doc>>()
  for (phrase, doc), finders in voters_by_topic(finds) {
    if finders.size >= enough_finders or finders.size * enough_share >= triers[phrase].size {
      docs.get_or_insert(phrase, []).push(doc)
    }
  }

  Answers { docs }
}

// The pages that answer a phrase, in any version.
pub fn Answers.to(self, phrase: Str) -> List<Doc> { @docs.get(phrase) else [] }

pub fn Answers.has_page(self, phrase: Str, version: Version) -> Bool {
  @docs.get(phrase) is some(docs) and docs.any(doc => has_doc(version, doc))
}
