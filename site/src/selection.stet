// What the reader has picked. It's in the address, so Back undoes a click and a link shares it.
import router
import time
import ./analysis/attempts { Outcome }
import ./analysis/days { Days }
import ./analysis/docs { Doc, Version }
import ./dashboard
import ./flow/filter { Filter }

// A host refuses a long address, so a phrase that takes more than this goes after the "#", which it
// isn't sent.
const longest_in_query = 1500

pub live filter = Filter {
  phrase: non_empty(router.fragment().strip_prefix("phrase=") else query("phrase")),
  version: dashboard.versions.first_where(version => router.query("version") == Text(version)),
  outcome: Outcome.from_name(query("outcome")),
  doc: known_doc(Doc(query("page"))),
  days: Days { from: time.Date.parse(query("from")), to: time.Date.parse(query("to")) },
}

fn query(name: Str) -> Text { router.query(name) else "" }

// A page may be one that only the log names.
fn known_doc(doc: Doc) -> Doc? {
  is_known = dashboard.docs.listings.has(doc) or dashboard.attempts.any(it => it.settled_on == doc)
  if is_known { doc } else { none }
}

fn non_empty(text: Text) -> Text? {
  if text.is_empty() { none } else { text }
}

// Back undoes a run of picks together if they have the same `step_name`.
pub fn show(next: Filter, step_name: Str = "") {
  var parts = List<Text>(), fragment = ""
  if next.phrase is some(phrase) {
    part = "phrase={phrase.percent_encode()}"
    if part.size <= longest_in_query { parts.push(part) } else { fragment = "#{part}" }
  }

  if next.version is some(version) { parts.push("version={Str(version).percent_encode()}") }
  if next.outcome is some(outcome) { parts.push("outcome={outcome.name}") }
  if next.doc is some(doc) { parts.push("page={Str(doc).percent_encode()}") }
  if next.days.from is some(first) { parts.push("from={first}") }
  if next.days.to is some(last) { parts.push("to={last}") }
  address = if parts.is_empty() { this_page() } else { "{this_page()}?{parts.join("&")}" }
  router.step(safe_href(address + fragment) else panic("every part is encoded"), name: step_name)
}

// The picks were of another log, so this isn't a step for Back to undo.
pub fn clear() {
  router.replace(safe_href(this_page()) else panic("it's the page's own address"))
}

// It's relative, since the page may be served from any folder.
fn this_page() -> Text {
  path = router.url.cut('#').0.cut('?').0
  "./{path.cut_last('/').1 else panic("a path starts with a slash")}"
}

// Picking something a second time lets go of it.
fn toggled<T: Equal + Copy>(current: T?, picked: T) -> T? {
  if current == picked { none } else { picked }
}

pub fn toggle_phrase(phrase: Text) {
  show(Filter { ..@filter, phrase: toggled(@filter.phrase, phrase) })
}

pub fn choose_version(version: Version?) { show(Filter { ..@filter, version }) }

pub fn choose_days(days: Days, step_name: Str = "") {
  // Picking dates never changes the log that's kept, or the saved visits.
  claim never uses Storage

  show(Filter { ..@filter, days }, step_name: step_name)
}

// No attempt both fails and settles on a page, so picking one of those lets go of the other.
pub fn toggle_outcome(outcome: Outcome) {
  doc = if outcome.is_success { @filter.doc } else { none }
  show(Filter { ..@filter, outcome: toggled(@filter.outcome, outcome), doc })
}

pub fn toggle_doc(doc: Doc) {
  outcome = if @filter.outcome?.is_success == true { @filter.outcome } else { none }
  show(Filter { ..@filter, doc: toggled(@filter.doc, doc), outcome })
}

// Starts afresh from a phrase, in the same version and on the same days.
pub fn follow(phrase: Text) {
  show(Filter { phrase, version: @filter.version, days: @filter.days })
}
