import ../analysis/attempts { Attempt, attempts_in }
import ../analysis/docs { Version }
import ../analysis/helpers { returns, search, stays }
import ../analysis/settings { Settings }
import ../findings/report { Evidence, report_on }
import ../sample/month { made_up_log }
import ../sample/wherry { wherry_docs }
import ./loaded_log { read_log }

test "the example has a row for each search, click and return" {
  log = [search(0, "Logs, ", clicks: returns(:ci, 2500ms) + stays(:logs), visitor: 7)]
  expect log_file(log).lines() == [
    "visitor,time,event,query,results,page,version",
    "7,1970-01-01T00:00:00.000Z,search,\"Logs, \",/logs,,3.1",
    "7,1970-01-01T00:00:00.000Z,click,,,/ci,",
    "7,1970-01-01T00:00:02.500Z,back,,,,",
    "7,1970-01-01T00:00:02.500Z,click,,,/logs,",
  ]
}

fn stories(attempts: [Attempt], listed: Docs) -> List<Text> {
  attempts.map(it => {
    page = it.settled_on.map(doc => listed.name(doc)) else ""
    "{it.began_at()} {it.version().label()} {it.phrases.join(" > ")} {it.outcome.name} {page}"
  })
}

fn findings(attempts: [Attempt], listed: Docs, version: Version?) -> List<Text> {
  report = report_on(Evidence(attempts, listed), version, Settings {})
  report.synonyms.map(it => {
    "{it.change.from} > {it.change.to} {listed.name(it.change.doc)} {it.visitors.size} {it.gave_up}"
  })
    + report.buried.map(it => {
      "{it.burial.phrase} {listed.name(it.burial.doc)} {it.visitors.size} {it.gave_up}"
    })
    + report.missing.map(it => {
      "{it.phrases.join(", ")} {it.elsewhere.map(doc => listed.name(doc)).join(", ")} {it.visitors.size}"
    })
    + ["{report.held_back}"]
}

test "a month has the same attempts and lists when it's been written out and loaded" {
  set_time_limit(120s)
  month = made_up_log(each(1..=10))
  loaded = read_log(log_file(month), pages_file(wherry_docs))
  expect loaded.left_out == 0

  before = attempts_in(month, wherry_docs, Settings {})
  after = attempts_in(loaded.searches, loaded.docs, Settings {})
  expect stories(after, loaded.docs) == stories(before, wherry_docs)
  picks: List<Version?> = [none, Version("2.8"), Version("3.0"), Version("3.1")]
  for pick in picks {
    expect findings(after, loaded.docs, pick) == findings(before, wherry_docs, pick)
  }
}
