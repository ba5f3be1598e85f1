// What a search log records, and when a search counts as a success.
import ./docs { Doc, Version }
import ./settings { Settings }

// `back_after` is none if the visitor never came back to the search box.
pub data Click { doc: Doc, back_after: Duration? }

// The box searches as people type, so a search may be only the start of what was meant.
pub data Search {
  visitor: Int,
  at: Moment,
  version: Version,
  text: Text,
  results: List<Doc> = [],
  clicks: List<Click> = [],
}

pub fn Click.is_quick_return(self, settings: Settings) -> Bool {
  @back_after is some(stay) and stay < settings.quick_return()
}

// The last page that the visitor opened from this search and stayed on.
pub fn Search.settled_on(self, settings: Settings) -> Doc? {
  claim if result is some(doc) { @stayed_on(doc, settings) }
  claim (result is none) == @found_no_page(settings)

  @clicks.last_where(click => not click.is_quick_return(settings))?.doc
}

// The visitor opened the page, and didn't come straight back.
pub spec fn Search.stayed_on(self, doc: Doc, settings: Settings) -> Bool {
  any click in @clicks {
    click.doc == doc
      and (click.back_after is not some(stay) or stay >= 1s * settings.quick_return_seconds)
  }
}

// The visitor came straight back from every page that they opened, if they opened any.
pub spec fn Search.found_no_page(self, settings: Settings) -> Bool {
  every click in @clicks {
    click.back_after is some(stay) and stay < 1s * settings.quick_return_seconds
  }
}

// Where a page was in the results, counting from 1.
pub fn Search.rank_of(self, doc: Doc) -> Int? { @results.find(doc).map(at => at + 1) }

// How long the visitor waited before the next search. Time spent on a page isn't a pause.
pub fn Search.pause_before(self, next: Search) -> Duration {
  // This leaves out a stay that's negative, or that runs past the last Moment, in the year 20,000.
  spec back = @at.micros() + @clicks.sum(micros_on_page)
  claim if back <= 1 << 59 and every click in @clicks { micros_on_page(click) >= 0 } {
    result.micros() == next.at.micros() - back
  }

  var back_at = @at
  for click in @clicks { back_at += click.back_after else 0s }
  next.at - back_at
}

spec fn micros_on_page(click: Click) -> Int {
  if click.back_after is some(stay) { stay.micros() } else { 0 }
}

pub fn Search.is_same_reader(self, other: Search) -> Bool {
  @visitor == other.visitor and @version == other.version
}
