// Records what the reader does on Wherry's site, just as a made-up visitor's searches are recorded.
import ./wherry { WherryDoc, WherryVersion }
import ./engine
import ./month { regulars }
import ./site_search { SiteClick, SiteSearch }

// A visit has this number until it ends. No visitor in a log has it.
pub const unnumbered = 0

pub data OpenPage { doc: WherryDoc, since: Moment }

pub type OwnVisit { pub readonly searches: List<SiteSearch>, pub readonly reading: OpenPage? }

pub fn OwnVisit.new() -> OwnVisit { OwnVisit { searches: [], reading: none } }

pub fn OwnVisit.text(self) -> Text { @searches.last()?.text else "" }

pub fn OwnVisit.results(self) -> List<WherryDoc> { @searches.last()?.results else [] }

pub fn OwnVisit.search(edit self, text: Str, version: WherryVersion, now: Moment) {
  // A search shows that the visitor is back from any page.
  @go_back(now)
  results = engine.results_for(text, version)
  @searches.push(SiteSearch { visitor: unnumbered, at: now, version, text, results })
}

pub fn OwnVisit.open(edit self, doc: WherryDoc, now: Moment) {
  if @reading is not none or not @results().has(doc) { return }
  @searches[@searches.size - 1].clicks.push(SiteClick { doc, back_after: none })
  @reading = OpenPage { doc, since: now }
}

pub fn OwnVisit.go_back(edit self, now: Moment) {
  page = @reading.take() else return
  edit clicks = @searches[@searches.size - 1].clicks
  clicks[clicks.size - 1].back_after = now - page.since
}

// Adds the visit to the earlier ones, as a visitor who hasn't been before.
pub fn add_as_new_visitor(edit log: List<SiteSearch>, searches: [SiteSearch]) {
  // The earlier visits are kept, and the new one is by one person, who isn't in them or in a month.
  claim log.size == old log.size + searches.size and identical(log[..old log.size], old log)
  claim every i, search in searches {
    added = log[old log.size + i]
    identical(added, SiteSearch { ..search, visitor: log[log.size - 1].visitor })
      and added.visitor > regulars
      and every earlier in old log { earlier.visitor != added.visitor }
  }

  visitor = 1 + max(regulars, log.map(search => search.visitor).max() else 0)
  log.append(searches.map(search => SiteSearch { ..search, visitor }))
}
