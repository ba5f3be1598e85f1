// Finds pages that exist under words that people don't try.
import ../analysis/attempts { Attempt }
import ../analysis/settings { Settings }
import ../analysis/steps { Step }
import ../analysis/docs { Doc, Docs, Version }
import ./counting { are_exactly, visitors_who }
import ./groups { Groups, count_in_group, grouped }
import ./history { History, is_straying }
import ./returned { has_returned }
import ./votes { Vote, commonest_first, voters_by_topic }

// The words that were dropped, those that replaced them, and the page that this led to.
pub data Change { from: Text, to: Text, doc: Doc }

pub data Synonym {
  change: Change,
  visitors: Set<Int>,
  // The failed phrases that the change was made to, with the commonest first.
  phrases: List<Text>,
  // How many failed attempts it would have brought the page to.
  gave_up: Int,
}

// The attempt settled on the change's page. `from` is the words that only this step had, and `to`
// is those that only the last step had, which doesn't end in half a word that nothing explains.
spec fn is_change(change: Change, step: Step, attempt: Attempt) -> Bool {
  (before, after) = (step.wording.words, attempt.steps[attempt.steps.size - 1].wording.words)
  attempt.settled_on == change.doc
    and step.wording.is_finished()
    and attempt.steps[attempt.steps.size - 1].wording.progress != :half_word
    and is_what_lacks(change.from, before, after)
    and is_what_lacks(change.to, after, before)
}

spec fn is_what_lacks(text: Str, words: [Text], others: [Text]) -> Bool {
  lacking = words.filter(word => not others.has(word))
  lacking.size > 0 and text == lacking.join(" ")
}

// The change that took an attempt from one of its steps to the phrase that worked.
fn change_from(step: Step, attempt: Attempt) -> Change? {
  claim if result is some(change) {
    attempt.outcome.is_success and attempt.settled_on == change.doc and step.wording.is_finished()
  }

  claim every change: Change { (result == change) == is_change(change, step, attempt) }

  doc = try attempt.settled_on
  if not step.wording.is_finished() or attempt.last_step().wording.progress == :half_word {
    return none
  }

  last = attempt.last_step()
  dropped = step.wording.words.filter(word => not last.has_word(word))
  added = last.wording.words.filter(word => not step.has_word(word))
  if dropped.is_empty() or added.is_empty() { return none }
  Change { from: dropped.join(" "), to: added.join(" "), doc }
}

// The phrase never returned the page in that version, and settling there wasn't straying.
spec fn lacks_synonym(phrase: Text, version: Version, doc: Doc, log: [Attempt]) -> Bool {
  not has_returned(log, phrase, version, doc) and not is_straying(phrase, doc, log)
}

// A step's change, if it counts towards a synonym.
fn evidence_from(step: Step, attempt: Attempt, history: History) -> Change? {
  claim every change: Change {
    (result == change)
      == (is_change(change, step, attempt)
        and lacks_synonym(step.phrase(), attempt.version(), change.doc, history.log))
  }

  change = try change_from(step, attempt)
  phrase = step.phrase()

  // If the phrase returns the page, its words are fine, and the ranking or a slip was at fault.
  if history.returns(phrase, attempt.version(), change.doc) { return none }
  if history.is_stray(phrase, change.doc) { none } else { change }
}

// The changes that an attempt counts towards, in the order of its steps.
pub fn changes_in(attempt: Attempt, history: History) -> List<Change> {
  claim every change: Change {
    result.has(change) == made_change(attempt, change, history.log)
  }

  attempt.steps.filter_map(step => evidence_from(step, attempt, history))
}

// The changes that an attempt doesn't count towards because it strayed, each with its phrase.
pub fn stray_changes_in(attempt: Attempt, history: History) -> List<(Text, Change)> {
  attempt.steps.filter_map(step => {
    change = try change_from(step, attempt)
    if history.is_stray(step.phrase(), change.doc) { (step.phrase(), change) } else { none }
  })
}

// The attempt made the change, to a phrase that the whole log shows to lack a synonym.
pub spec fn made_change(attempt: Attempt, change: Change, log: [Attempt]) -> Bool {
  opaque
  any step in attempt.steps {
    is_change(change, step, attempt)
      and lacks_synonym(step.phrase(), attempt.version(), change.doc, log)
  }
}

pub spec fn makers_of(change: Change, attempts: [Attempt], log: [Attempt]) -> SpecSet<Int> {
  visitors_who(attempts, attempt => made_change(attempt, change, log))
}

// Who made each successful change that counts towards a synonym.
pub fn visitors_by_change(attempts: [Attempt], history: History) -> Map<Change, Set<Int>> {
  claim every change, visitors in result {
    every visitor in visitors {
      any attempt in attempts {
        attempt.visitor() == visitor and made_change(attempt, change, history.log)
      }
    }
  }

  // Nobody else is left out, however they spelt their phrase.
  claim every attempt in attempts {
    every step in attempt.steps {
      if change_from(step, attempt) is some(change) {
        has_returned(history.log, step.phrase(), attempt.version(), change.doc)
          or is_straying(step.phrase(), change.doc, history.log)
          or (result.get(change) is some(visitors) and visitors.has(attempt.visitor()))
      }
    }
  }

  // It has just the changes that somebody made, each with just those who made it.
  claim every change, visitors in result {
    are_exactly(visitors, makers_of(change, attempts, history.log))
  }

  claim every change: Change {
    result.has(change) == (makers_of(change, attempts, history.log).size() > 0)
  }

  var votes = List<Vote<Change>>()
  for i, attempt in attempts {
    invariant every vote in votes {
      any done in attempts {
        done.visitor() == vote.visitor and made_change(done, vote.topic, history.log)
      }
    }

    invariant every done in attempts[..i] {
      every change: Change {
        if made_change(done, change, history.log) {
          votes.has(Vote { topic: change, visitor: done.visitor() })
        }
      }
    }

    for change in changes_in(attempt, history) {
      votes.push(Vote { topic: change, visitor: attempt.visitor() })
    }
  }

  voters_by_topic(votes)
}

// `history` should come from the whole log, even if `attempts` are only those of one version.
pub fn synonyms_in(
  attempts: [Attempt],
  history: History,
  docs: Docs,
  settings: Settings,
) -> List<Synonym> {
  // A synonym is proposed only when several different visitors made the same successful change.
  claim every synonym in result {
    synonym.visitors.size >= max(3, settings.several) and every visitor in synonym.visitors {
      any attempt in attempts {
        attempt.visitor() == visitor and made_change(attempt, synonym.change, history.log)
      }
    }
  }

  // Everyone who made a synonym's change is counted for it.
  claim every synonym in result {
    are_exactly(synonym.visitors, makers_of(synonym.change, attempts, history.log))
  }

  // Every change with enough visitors is listed, and only once.
  claim every change: Change {
    if makers_of(change, attempts, history.log).size() >= settings.several {
      any synonym in result { synonym.change == change }
    }
  }

  claim result.all_distinct(synonym => synonym.change)
  claim every synonym in result { synonym.has_true_details(attempts, history.log, docs) }
  claim every i in 1..result.size { result[i - 1].visitors.size >= result[i].visitors.size }

  voters = visitors_by_change(attempts, history)
  common = voters.keys().filter(change => voters[change].size >= settings.several)
  phrases = phrases_by_change(common, attempts, history)
  failures = failures_by_change(phrases, attempts, history, docs)
  var synonyms = List<Synonym>()
  for change, visitors in voters {
    invariant synonyms.all_distinct(synonym => synonym.change)

    // Without this, the claim on the details takes a long search.
    invariant every synonym in synonyms { synonym.has_true_details(attempts, history.log, docs) }
    invariant every synonym in synonyms {
      not _rest.has(synonym.change)
        and voters.get(synonym.change) is some(all)
        and identical(synonym.visitors, all)
    }

    invariant every done, all in voters {
      _rest.has(done)
        or all.size < settings.several
        or any synonym in synonyms { synonym.change == done }
    }

    if visitors.size >= settings.several {
      synonyms.push(Synonym {
        change,
        visitors,
        phrases: phrases[change],
        gave_up: failures[change],
      })
    }
  }

  synonyms.sorted_by(synonym => (-synonym.visitors.size, -synonym.gave_up))
}

pub fn changes_held_back(
  attempts: [Attempt],
  history: History,
  settings: Settings,
) -> List<Change> {
  claim result.all_distinct(it => it)
  claim every change: Change {
    result.has(change) == (0 < makers_of(change, attempts, history.log).size() < settings.several)
  }

  voters = visitors_by_change(attempts, history)
  voters.keys().filter(change => voters[change].size < settings.several)
}

// Three visitors made one change that led to the page, and somebody made it to this phrase.
pub spec fn has_synonym(phrase: Text, doc: Doc, log: [Attempt]) -> Bool {
  opaque
  any change: Change {
    change.doc == doc
      and makers_of(change, log, log).size() >= 3
      and any attempt in log { left_phrase(attempt, phrase, change, log) }
  }
}

// A synonym for one version's attempts is one for the whole log.
pub proof fn stands_in_whole_log(synonym: Synonym, picked: [Attempt], log: [Attempt], docs: Docs) {
  require synonym.has_true_details(picked, log, docs)
    and makers_of(synonym.change, log, log).size() >= 3
  require every attempt in picked { log.has(attempt) }
  claim every phrase: Text {
    if synonym.phrases.has(phrase) { has_synonym(phrase, synonym.change.doc, log) }
  }
}

// Each phrase that would have a synonym at the lowest threshold, with that synonym's page.
pub fn pages_by_synonym(attempts: [Attempt], history: History, docs: Docs) -> List<(Text, Doc)> {
  proved require identical(history.log, attempts)
  claim every phrase: Text, doc: Doc {
    result.has((phrase, doc)) == has_synonym(phrase, doc, attempts)
  }

  synonyms = synonyms_in(attempts, history, docs, Settings { several: 3 })
  prove every synonym in synonyms {
    every phrase in synonym.phrases { has_synonym(phrase, synonym.change.doc, attempts) }
  }

  prove every phrase: Text, doc: Doc {
    if has_synonym(phrase, doc, attempts) {
      any synonym in synonyms { synonym.change.doc == doc and synonym.phrases.has(phrase) }
    }
  }

  pages = synonyms.flat_map(synonym => synonym.phrases.map(phrase => (phrase, synonym.change.doc)))
  prove every synonym in synonyms {
    every phrase in synonym.phrases { pages.has((phrase, synonym.change.doc)) }
  }

  prove every (phrase, doc) in pages { has_synonym(phrase, doc, attempts) }

  pages
}

// Its phrases are just those that its change was made to, and it counts the failures that it
// would mend.
pub spec fn Synonym.has_true_details(
  self,
  attempts: [Attempt],
  log: [Attempt],
  docs: Docs,
) -> Bool {
  opaque
  (every phrase: Text {
    @phrases.has(phrase) == any attempt in attempts { left_phrase(attempt, phrase, @change, log) }
  }) and @gave_up == attempts.count(it => missed_page(it, @phrases, @change.doc, log, docs))
}

// The attempt failed in a version that has the page, with one of the phrases that doesn't return
// it.
spec fn missed_page(
  attempt: Attempt,
  phrases: [Text],
  doc: Doc,
  log: [Attempt],
  docs: Docs,
) -> Bool {
  opaque
  attempt.outcome.is_failure and docs.has(attempt.version(), doc) and any phrase in phrases {
    attempt.phrases.has(phrase) and not has_returned(log, phrase, attempt.version(), doc)
  }
}

spec fn left_phrase(attempt: Attempt, phrase: Text, change: Change, log: [Attempt]) -> Bool {
  changed_phrase(attempt, phrase, change)
    and lacks_synonym(phrase, attempt.version(), change.doc, log)
}

spec fn changed_phrase(attempt: Attempt, phrase: Text, change: Change) -> Bool {
  opaque
  any step in attempt.steps { step.phrase() == phrase and is_change(change, step, attempt) }
}

// The phrases that each change was made to, with the commonest first.
fn phrases_by_change(
  changes: [Change],
  attempts: [Attempt],
  history: History,
) -> Map<Change, List<Text>> {
  claim every change: Change { result.has(change) == changes.has(change) }
  claim every change, phrases in result {
    every phrase: Text {
      phrases.has(phrase)
        == any attempt in attempts { left_phrase(attempt, phrase, change, history.log) }
    }
  }

  makers = attempts_by_change(attempts, history)
  var phrases = Map<Change, List<Text>>()
  for change in changes {
    invariant every done, listed in phrases {
      every phrase: Text {
        listed.has(phrase)
          == any attempt in attempts { left_phrase(attempt, phrase, done, history.log) }
      }
    }

    left = makers.at(change).flat_map(attempt => phrases_left(attempt, change, history))
    prove every attempt in attempts {
      every phrase: Text {
        if left_phrase(attempt, phrase, change, history.log) {
          made_change(attempt, change, history.log)
        }
      }
    }

    prove every phrase: Text {
      left.has(phrase)
        == any attempt in attempts { left_phrase(attempt, phrase, change, history.log) }
    }

    phrases[change] = commonest_first(left)
  }

  phrases
}

fn attempts_by_change(attempts: [Attempt], history: History) -> Groups<Change, Attempt> {
  claim every change: Change {
    identical(result.at(change), attempts.filter(it => made_change(it, change, history.log)))
  }

  grouped(attempts, attempt => changes_in(attempt, history))
}

// How many failed attempts each change would have brought its page to.
fn failures_by_change(
  phrases: Map<Change, List<Text>>,
  attempts: [Attempt],
  history: History,
  docs: Docs,
) -> Map<Change, Int> {
  claim every change, left in phrases {
    result.get(change) == attempts.count(it => missed_page(it, left, change.doc, history.log, docs))
  }

  by_phrase = grouped(phrases.into_list(), entry => entry.1)
  triers = triers_by_change(attempts, by_phrase)
  var counts = Map<Change, Int>()
  for change, left in phrases {
    invariant every done, listed in phrases {
      _rest.has(done)
        or counts.get(done)
          == attempts.count(it => missed_page(it, listed, done.doc, history.log, docs))
    }

    prove every phrase in left { by_phrase.at(phrase).has((change, left)) }
    proof count_in_group(
      attempts,
      it => could_make(it, change, by_phrase),
      it => missed_page(it, left, change.doc, history.log, docs),
    )

    counts[change] = triers.at(change).count(it => would_mend(it, left, change.doc, history, docs))
  }

  counts
}

// Each phrase's changes, with all of their phrases.
type ChangesByPhrase = Groups<Text, (Change, List<Text>)>

// Others made the change to one of the attempt's phrases.
spec fn could_make(attempt: Attempt, change: Change, by_phrase: ChangesByPhrase) -> Bool {
  any phrase in attempt.phrases {
    any entry in by_phrase.at(phrase) { entry.0 == change }
  }
}

fn triers_by_change(attempts: [Attempt], by_phrase: ChangesByPhrase) -> Groups<Change, Attempt> {
  claim every change: Change {
    identical(result.at(change), attempts.filter(it => could_make(it, change, by_phrase)))
  }

  grouped(attempts, attempt => changes_open_to(attempt, by_phrase))
}

fn changes_open_to(attempt: Attempt, by_phrase: ChangesByPhrase) -> List<Change> {
  claim every change: Change { result.has(change) == could_make(attempt, change, by_phrase) }

  attempt.phrases.flat_map(phrase => by_phrase.at(phrase).map(entry => entry.0))
}

fn would_mend(attempt: Attempt, phrases: [Text], doc: Doc, history: History, docs: Docs) -> Bool {
  claim result == missed_page(attempt, phrases, doc, history.log, docs)

  version = attempt.version()
  attempt.outcome.is_failure
    and docs.has(version, doc)
    and attempt.phrases.any(it => phrases.has(it) and not history.returns(it, version, doc))
}

fn phrases_left(attempt: Attempt, change: Change, history: History) -> List<Text> {
  claim every phrase: Text {
    result.has(phrase) == left_phrase(attempt, phrase, change, history.log)
  }

  if attempt.settled_on != change.doc { return [] }
  attempt.steps
    .filter(step => evidence_from(step, attempt, history) == change)
    .map(step => step.phrase())
}

// In the format of Solr and Elasticsearch. The old words stay, since other pages may have them.
pub fn synonyms_file(synonyms: [Synonym]) -> Text {
  lines = synonyms.map(it => "{it.change.from} => {it.change.from}, {it.change.to}\n")
  Set.of(lines).keys().join("")
}
