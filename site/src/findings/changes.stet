// Says what a successful change of words is, which ones count towards a synonym, and who made them.
import ../analysis/attempts { Attempt }
import ../analysis/docs { Doc, Version }
import ../analysis/steps { Step }
import ./counting { are_exactly, visitors_who }
import ./history { History, is_straying }
import ./returned { has_returned }
import ./votes { visitors_by_topic }

// The words that were dropped, those that replaced them, and the page that this led to.
pub data Change { from: Text, to: Text, doc: Doc }

// The attempt settled on the change's page. `from` is the words that only this step had, and `to`
// is those that only the last step had, which doesn't end in half a word that nothing explains.
spec fn is_change(change: Change, step: Step, attempt: Attempt) -> Bool {
  (before, after) = (step.wording.words, attempt.steps[attempt.steps.size - 1].wording.words)
  attempt.settled_on == change.doc
    and step.wording.is_finished()
    and attempt.steps[attempt.steps.size - 1].wording.progress != :half_word
    and is_what_lacks(change.from, before, after)
    and is_what_lacks(change.to, after, before)
}

spec fn is_what_lacks(text: Str, words: [Text], others: [Text]) -> Bool {
  lacking = words.filter(word => not others.has(word))
  lacking.size > 0 and text == lacking.join(" ")
}

// The change that took an attempt from one of its steps to the phrase that worked.
fn change_from(step: Step, attempt: Attempt) -> Change? {
  claim every change: Change { (result == change) == is_change(change, step, attempt) }

  doc = try attempt.settled_on
  if not step.wording.is_finished() or attempt.last_step().wording.progress == :half_word {
    return none
  }

  last = attempt.last_step()
  dropped = step.wording.words.filter(word => not last.has_word(word))
  added = last.wording.words.filter(word => not step.has_word(word))
  if dropped.is_empty() or added.is_empty() { return none }
  Change { from: dropped.join(" "), to: added.join(" "), doc }
}

// The phrase never returned the page in that version, and settling there wasn't straying.
spec fn lacks_synonym(phrase: Text, version: Version, doc: Doc, log: [Attempt]) -> Bool {
  not has_returned(log, phrase, version, doc) and not is_straying(phrase, doc, log)
}

// A step's change, if it counts towards a synonym.
fn evidence_from(step: Step, attempt: Attempt, history: History) -> Change? {
  claim every change: Change {
    (result == change)
      == (is_change(change, step, attempt)
        and lacks_synonym(step.phrase(), attempt.version(), change.doc, history.log))
  }

  change = try change_from(step, attempt)
  phrase = step.phrase()

  // If the phrase returns the page, its words are fine, and the ranking or a slip was at fault.
  if history.returns(phrase, attempt.version(), change.doc) { return none }
  if history.is_stray(phrase, change.doc) { none } else { change }
}

// The changes that an attempt counts towards, in the order of its steps.
pub fn changes_in(attempt: Attempt, history: History) -> List<Change> {
  claim every change: Change {
    result.has(change) == made_change(attempt, change, history.log)
  }

  attempt.steps.filter_map(step => evidence_from(step, attempt, history))
}

// The changes that an attempt doesn't count towards because it strayed, each with its phrase.
pub fn stray_changes_in(attempt: Attempt, history: History) -> List<(Text, Change)> {
  attempt.steps.filter_map(step => {
    change = try change_from(step, attempt)
    if history.is_stray(step.phrase(), change.doc) { (step.phrase(), change) } else { none }
  })
}

// The attempt made the change, to a phrase that the whole log shows to lack a synonym.
pub spec fn made_change(attempt: Attempt, change: Change, log: [Attempt]) -> Bool {
  opaque
  any step in attempt.steps {
    is_change(change, step, attempt)
      and lacks_synonym(step.phrase(), attempt.version(), change.doc, log)
  }
}

pub spec fn makers_of(change: Change, attempts: [Attempt], log: [Attempt]) -> SpecSet<Int> {
  visitors_who(attempts, attempt => made_change(attempt, change, log))
}

// Who made each successful change that counts towards a synonym.
pub fn visitors_by_change(attempts: [Attempt], history: History) -> Map<Change, Set<Int>> {
  // It has just the changes that somebody made, each with just those who made it.
  claim every change, visitors in result {
    are_exactly(visitors, makers_of(change, attempts, history.log))
  }

  claim every change: Change {
    result.has(change) == (makers_of(change, attempts, history.log).size() > 0)
  }

  voters = visitors_by_topic(attempts, attempt => changes_in(attempt, history))
  prove every attempt in attempts {
    every change: Change {
      if made_change(attempt, change, history.log) {
        voters.get(change) is some(visitors) and visitors.has(attempt.visitor())
      }
    }
  }

  voters
}

// The attempt made the change to this phrase, and it counts.
pub spec fn left_phrase(attempt: Attempt, phrase: Text, change: Change, log: [Attempt]) -> Bool {
  changed_phrase(attempt, phrase, change)
    and lacks_synonym(phrase, attempt.version(), change.doc, log)
}

spec fn changed_phrase(attempt: Attempt, phrase: Text, change: Change) -> Bool {
  opaque
  any step in attempt.steps { step.phrase() == phrase and is_change(change, step, attempt) }
}

pub fn phrases_left(attempt: Attempt, change: Change, history: History) -> List<Text> {
  claim every phrase: Text {
    result.has(phrase) == left_phrase(attempt, phrase, change, history.log)
  }

  if attempt.settled_on != change.doc { return [] }
  attempt.steps
    .filter(step => evidence_from(step, attempt, history) == change)
    .map(step => step.phrase())
}
