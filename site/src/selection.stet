// What the reader has picked. It's in the address, so Back undoes a click and a link shares it.
import router
import ./analysis/attempts { Outcome }
import ./flow/filter { Filter }
import ./sample/docs { Doc, Version }

pub live filter = Filter {
  phrase: non_empty(query("phrase")),
  version: Version.all.first_where(version => version.label == query("version")),
  outcome: Outcome.from_name(query("outcome")),
  doc: Doc.from_name(query("page")),
}

fn query(name: Str) -> Text { router.query(name) else "" }

fn non_empty(text: Text) -> Text? {
  if text.is_empty() { none } else { text }
}

pub fn show(next: Filter) {
  var parts = List<Text>()
  if next.phrase is some(phrase) { parts.push("phrase={phrase.percent_encode()}") }
  if next.version is some(version) { parts.push("version={version.label}") }
  if next.outcome is some(outcome) { parts.push("outcome={outcome.name}") }
  if next.doc is some(doc) { parts.push("page={doc.name}") }
  address = if parts.is_empty() { this_page() } else { "{this_page()}?{parts.join("&")}" }
  router.step(safe_href(address) else panic("every part is encoded"))
}

// It's relative, since the page may be served from any folder.
fn this_page() -> Text {
  path = router.url.cut('#').0.cut('?').0
  "./{path.cut_last('/').1 else panic("a path starts with a slash")}"
}

// Picking something a second time lets go of it.
fn toggled<T: Equal + Copy>(current: T?, picked: T) -> T? {
  if current == picked { none } else { picked }
}

pub fn toggle_phrase(phrase: Text) {
  show(Filter { ..@filter, phrase: toggled(@filter.phrase, phrase) })
}

pub fn choose_version(version: Version?) { show(Filter { ..@filter, version }) }

// No attempt both fails and settles on a page, so picking one of those lets go of the other.
pub fn toggle_outcome(outcome: Outcome) {
  doc = if outcome.is_success { @filter.doc } else { none }
  show(Filter { ..@filter, outcome: toggled(@filter.outcome, outcome), doc })
}

pub fn toggle_doc(doc: Doc) {
  outcome = if @filter.outcome?.is_success == true { @filter.outcome } else { none }
  show(Filter { ..@filter, doc: toggled(@filter.doc, doc), outcome })
}

// Starts afresh from a phrase, in the same version.
pub fn follow(phrase: Text) { show(Filter { phrase, version: @filter.version }) }
