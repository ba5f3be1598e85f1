// Which attempts the flow and the table show.
import ../analysis/attempts { Attempt, Outcome }
import ../analysis/days { Days }
import ../analysis/docs { Doc, Docs, Version }

pub data Filter {
  phrase: Text? = none,
  version: Version? = none,
  outcome: Outcome? = none,
  doc: Doc? = none,
  days: Days = Days {},
}

pub fn Filter.matches(self, attempt: Attempt) -> Bool {
  (@phrase is not some(phrase) or attempt.phrases.has(phrase))
    and (@version is none or @version == attempt.version())
    and (@outcome is none or @outcome == attempt.outcome)
    and (@doc is none or @doc == attempt.settled_on)
    and @days.counts(attempt)
}

// Until something is picked, the attempts that had no trouble are left out. They'd fill the flow.
pub fn Filter.is_overview(self) -> Bool { @phrase is none and @outcome is none and @doc is none }

pub fn Filter.shows(self, attempt: Attempt) -> Bool {
  @matches(attempt) and not (@is_overview() and attempt.outcome is :first_try | :unfinished)
}

// Says what's shown, as in "12 attempts that tried “cron” on 3.1".
pub fn Filter.describe(self, count: Int, docs: Docs) -> Text {
  var clauses = List<Text>()
  if @is_overview() { clauses.push("went wrong at first") }
  if @phrase is some(phrase) { clauses.push("tried “{phrase}”") }
  if @outcome is some(outcome) { clauses.push(ending_of(outcome)) }
  if @doc is some(doc) { clauses.push("settled on {docs.name(doc)}") }
  where_from = if @version is some(version) { " on {version.label()}" } else { "" }
  "{count.with_noun("attempt", "attempts")}{where_from}{@days.suffix()} that {clauses.join(" and ")}"
}

table ending_of(outcome: Outcome) -> Str {
  :first_try  => "found a page first time"
  :reworded   => "found a page by rewording"
  :bounced    => "looked at pages but gave up"
  :nothing    => "opened nothing"
  :unfinished => "stopped while typing"
}
