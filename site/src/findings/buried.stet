// Finds pages that the search does return, but too far down for most people to see.
import ../analysis/attempts { Attempt }
import ../analysis/settings { Settings }
import ../analysis/steps { Step }
import ../sample/docs { Doc }
import ./votes { Vote, voters_by_topic }

// Most people read only this many results.
pub const results_read = 3

pub data Burial { doc: Doc, phrase: Text }

pub data BuriedPage {
  burial: Burial,
  // They all settled on the page, by scrolling down to it or by trying other words.
  visitors: Set<Int>,
  // Each place that it had in the results, lowest number first. Versions may differ.
  ranks: List<Int>,
  // How many attempts had the page that far down their results, and never found one.
  gave_up: Int,
}

// A rank is given only if it's below those that most people read.
fn low_rank(step: Step, doc: Doc) -> Int? {
  claim if result is some(rank) { rank > 3 and step.search().results.get(rank - 1) == doc }

  rank = try step.search().rank_of(doc)
  if rank > results_read { rank } else { none }
}

// Half a word matches all kinds of pages, so its ranking says nothing about the whole word's.
fn burial_in(step: Step, doc: Doc) -> Burial? {
  if not step.wording.is_finished or low_rank(step, doc) is none { return none }
  Burial { doc, phrase: step.phrase() }
}

pub fn buried_pages_in(attempts: [Attempt], settings: Settings) -> List<BuriedPage> {
  // Several visitors settled on each page, after a search that had it below the top three.
  claim every page in result {
    page.visitors.size >= settings.several and every visitor in page.visitors {
      any attempt in attempts {
        attempt.visitor() == visitor and dug_up(attempt, page.burial)
      }
    }
  }

  claim every i in 1..result.size { result[i - 1].visitors.size >= result[i].visitors.size }

  var pages = List<BuriedPage>()
  for burial, visitors in visitors_by_burial(attempts) {
    if visitors.size >= settings.several { pages.push(describe(burial, visitors, attempts)) }
  }

  pages.sorted_by(page => (-page.visitors.size, -page.gave_up))
}

spec fn dug_up(attempt: Attempt, burial: Burial) -> Bool {
  attempt.settled_on == burial.doc
    and any step in attempt.steps { step.search().rank_of(burial.doc) is some(rank) and rank > 3 }
}

fn visitors_by_burial(attempts: [Attempt]) -> Map<Burial, Set<Int>> {
  claim every burial, visitors in result {
    every visitor in visitors {
      any attempt in attempts { attempt.visitor() == visitor and dug_up(attempt, burial) }
    }
  }

  var votes = List<Vote<Burial>>()
  for attempt in attempts {
    doc = attempt.settled_on else continue
    for step in attempt.steps {
      burial = burial_in(step, doc) else continue
      votes.push(Vote { topic: burial, visitor: attempt.visitor() })
    }
  }

  voters_by_topic(votes)
}

fn describe(burial: Burial, visitors: Set<Int>, attempts: [Attempt]) -> BuriedPage {
  claim result.burial == burial and identical(result.visitors, visitors)

  var ranks = List<Int>(), gave_up = 0
  for attempt in attempts {
    step = attempt.steps.first_where(step => burial_in(step, burial.doc) == burial) else continue
    if low_rank(step, burial.doc) is some(rank) { ranks.push_unique(rank) }
    if attempt.outcome.is_failure { gave_up += 1 }
  }

  BuriedPage { burial, visitors, ranks: ranks.sorted(), gave_up }
}
