// Finds pages that the search does return, but too far down for most people to see.
import ../analysis/attempts { Attempt }
import ../analysis/settings { Settings }
import ../analysis/steps { Step }
import ../analysis/docs { Doc }
import ./counting { are_exactly, visitors_who }
import ./groups { Groups, count_in_group, grouped }
import ./votes { visitors_by_topic }

// Most people read only this many results.
pub const results_read = 3

pub data Burial { doc: Doc, phrase: Text }

pub data BuriedPage {
  burial: Burial,
  // They all settled on the page, by scrolling down to it or by trying other words.
  visitors: Set<Int>,
  // Each place that it had in the results, lowest number first. Versions may differ.
  ranks: List<Int>,
  // How many attempts had the page that far down their results, and never found one.
  gave_up: Int,
}

// A rank is given only if it's below those that most people read.
fn low_rank(step: Step, doc: Doc) -> Int? {
  claim if result is some(rank) { rank > 3 and step.search().results.get(rank - 1) == doc }

  rank = try step.search().rank_of(doc)
  if rank > results_read { rank } else { none }
}

// The search was finished, and had the page among its results but not in the top three.
spec fn buries(step: Step, doc: Doc) -> Bool {
  results = step.search().results
  step.wording.is_finished() and results.has(doc) and not results[..min(3, results.size)].has(doc)
}

// Half a word matches all kinds of pages, so its ranking says nothing about the whole word's.
fn burial_in(step: Step, doc: Doc) -> Burial? {
  claim (result is not none) == buries(step, doc)
  claim if result is some(burial) { burial.doc == doc and burial.phrase == step.phrase() }

  if not step.wording.is_finished() or low_rank(step, doc) is none { return none }
  Burial { doc, phrase: step.phrase() }
}

pub fn buried_pages_in(attempts: [Attempt], settings: Settings) -> List<BuriedPage> {
  // Several visitors settled on each page, after a search for its phrase had it below the top
  // three.
  claim every page in result {
    page.visitors.size >= settings.several and every visitor in page.visitors {
      any attempt in attempts {
        attempt.visitor() == visitor and dug_up(attempt, page.burial)
      }
    }
  }

  // Everyone who did so is counted.
  claim every page in result {
    are_exactly(page.visitors, diggers_of(page.burial, attempts))
  }

  // Every page and phrase with enough visitors is listed, and only once.
  claim every burial: Burial {
    if diggers_of(burial, attempts).size() >= settings.several {
      any page in result { page.burial == burial }
    }
  }

  claim result.all_distinct(page => page.burial)
  claim every page in result { page.has_true_details(attempts) }
  claim every i in 1..result.size { result[i - 1].visitors.size >= result[i].visitors.size }

  voters = visitors_by_burial(attempts)
  by_phrase = attempts_by_phrase(attempts)
  var pages = List<BuriedPage>()
  for burial, visitors in voters {
    invariant pages.all_distinct(page => page.burial)
    invariant every page in pages {
      not _rest.has(page.burial)
        and voters.get(page.burial) is some(all)
        and identical(page.visitors, all)
    }

    invariant every done, all in voters {
      _rest.has(done) or all.size < settings.several or any page in pages { page.burial == done }
    }

    if visitors.size < settings.several { continue }
    page = describe(burial, visitors, by_phrase.at(burial.phrase))
    proof other_phrases_add_nothing(page, attempts)
    pages.push(page)
  }

  pages.sorted_by(page => (-page.visitors.size, -page.gave_up))
}

pub spec fn dug_up(attempt: Attempt, burial: Burial) -> Bool {
  attempt.settled_on == burial.doc and had_buried(attempt, burial)
}

spec fn had_buried(attempt: Attempt, burial: Burial) -> Bool {
  opaque
  any step in attempt.steps { step.phrase() == burial.phrase and buries(step, burial.doc) }
}

pub spec fn diggers_of(burial: Burial, attempts: [Attempt]) -> SpecSet<Int> {
  visitors_who(attempts, attempt => dug_up(attempt, burial))
}

fn burials_in(attempt: Attempt) -> List<Burial> {
  claim every burial: Burial { result.has(burial) == dug_up(attempt, burial) }

  doc = attempt.settled_on else return []
  attempt.steps.filter_map(step => burial_in(step, doc))
}

fn visitors_by_burial(attempts: [Attempt]) -> Map<Burial, Set<Int>> {
  claim every burial, visitors in result { are_exactly(visitors, diggers_of(burial, attempts)) }
  claim every burial: Burial {
    result.has(burial) == (diggers_of(burial, attempts).size() > 0)
  }

  visitors_by_topic(attempts, attempt => burials_in(attempt))
}

// Its ranks are just the places below third that the page had for the phrase, and it counts the
// attempts that had it there and failed.
pub spec fn BuriedPage.has_true_details(self, attempts: [Attempt]) -> Bool {
  opaque
  (every rank: Int {
    @ranks.has(rank) == any attempt in attempts { had_rank(attempt, @burial, rank) }
  })
    and (every i in 1..@ranks.size { @ranks[i - 1] <= @ranks[i] })
    and @gave_up
      == attempts.count(attempt => attempt.outcome.is_failure and had_buried(attempt, @burial))
}

spec fn had_rank(attempt: Attempt, burial: Burial, rank: Int) -> Bool {
  opaque
  any step in attempt.steps {
    step.phrase() == burial.phrase
      and buries(step, burial.doc)
      and step.search().results.find(burial.doc) == rank - 1
  }
}

spec fn searched_for(attempt: Attempt, phrase: Text) -> Bool {
  opaque
  any step in attempt.steps { step.phrase() == phrase }
}

fn attempts_by_phrase(attempts: [Attempt]) -> Groups<Text, Attempt> {
  claim every phrase: Text {
    identical(result.at(phrase), attempts.filter(attempt => searched_for(attempt, phrase)))
  }

  grouped(attempts, attempt => phrases_of_steps(attempt))
}

fn phrases_of_steps(attempt: Attempt) -> List<Text> {
  claim every phrase: Text { result.has(phrase) == searched_for(attempt, phrase) }

  attempt.steps.map(step => step.phrase())
}

proof fn other_phrases_add_nothing(page: BuriedPage, attempts: [Attempt]) {
  require page.has_true_details(attempts.filter(it => searched_for(it, page.burial.phrase)))
  claim page.has_true_details(attempts)

  prove every attempt in attempts {
    every rank: Int {
      not had_rank(attempt, page.burial, rank) or searched_for(attempt, page.burial.phrase)
    }
  }

  count_in_group(
    attempts,
    it => searched_for(it, page.burial.phrase),
    it => it.outcome.is_failure and had_buried(it, page.burial),
  )
}

fn describe(burial: Burial, visitors: Set<Int>, attempts: [Attempt]) -> BuriedPage {
  claim result.burial == burial and identical(result.visitors, visitors)
  claim result.has_true_details(attempts)

  var ranks = Set.of(attempts.flat_map(attempt => ranks_in(attempt, burial))).keys()
  ranks.sort()
  gave_up = attempts.count(it => it.outcome.is_failure and not ranks_in(it, burial).is_empty())
  BuriedPage { burial, visitors, ranks, gave_up }
}

// Two spellings of one phrase may rank the page differently, even in one attempt.
fn ranks_in(attempt: Attempt, burial: Burial) -> List<Int> {
  claim every rank: Int { result.has(rank) == had_rank(attempt, burial, rank) }
  claim (result.size > 0) == had_buried(attempt, burial)

  attempt.steps
    .filter(step => burial_in(step, burial.doc) == burial)
    .filter_map(step => low_rank(step, burial.doc))
}
