import ../sample/wherry { WherryDoc, WherryVersion, has_doc, wherry_docs }
import ../analysis/attempts { attempts_in }
import ../analysis/docs { Version }
import ../analysis/helpers { crowd, returns, stays, visits }
import ../analysis/searches { Search }
import ../analysis/words { keywords_in }
import ./report { Evidence, report_on }

fn subjects(log: [Search]) -> List<Subject> {
  report_on(
    Evidence(attempts_in(log, wherry_docs, Settings {}), wherry_docs),
    none,
    Settings {},
  ).missing
}

fn missing(log: [Search]) -> List<Text> {
  subjects(log).map(subject => "{subject.phrases.join(", ")}: {subject.visitors.size}")
}

test "a subject needs several different visitors" {
  expect missing(visits([1, 2, 3], ["terraform"])) == ["terraform: 3"]
  expect missing(visits([1, 2, 2], ["terraform"])).is_empty()
}

test "phrases that two visitors reworded into each other are one subject" {
  log = visits([1], ["pulumi", "terraform"])
    + visits([2], ["terraform", "pulumi"])
    + visits([3, 4], ["terraform"])
  expect missing(log) == ["terraform, pulumi: 4"]
}

test "one visitor who moves on to something else doesn't merge two subjects" {
  log = visits([1, 2, 3], ["windows"])
    + visits([4, 5, 6], ["proxy"])
    + visits([7], ["proxy", "windows"])
  expect missing(log) == ["proxy: 4", "windows: 3"]
}

test "two visitors merge two subjects only if they're one in five of the rarer phrase's" {
  log = visits(crowd(20), ["terraform"]) + visits([1, 2], ["proxy", "terraform"])
  expect missing(log + visits(crowd(9, from: 200), ["proxy"])) == ["terraform: 20", "proxy: 11"]
  expect missing(log + visits(crowd(8, from: 200), ["proxy"])) == ["terraform, proxy: 30"]
}

test "a phrase that leads three visitors to one page isn't missing, unless they strayed" {
  found = visits([1, 2, 3], ["cron", "schedule"], clicks: stays(:schedules))
  expect missing(visits(crowd(27), ["cron"]) + found).is_empty()
  expect missing(visits(crowd(50), ["cron"]) + found) == ["cron: 50"]

  two = visits([1, 2], ["cron", "schedule"], clicks: stays(:schedules))
  expect missing(visits(crowd(18), ["cron"]) + two) == ["cron: 18"]
  expect missing(visits(crowd(50), ["cron"]) + two) == ["cron: 50"]
}

test "nor is a rare phrase that leads one visitor in five to a page" {
  found = visits([1], ["cron", "schedule"], clicks: stays(:schedules))
  expect missing(visits(crowd(4), ["cron"]) + found).is_empty()
  expect missing(visits(crowd(5), ["cron"]) + found) == ["cron: 5"]
}

test "pages that everyone comes straight back from are no answer" {
  expect missing(visits([1, 2, 3], ["backup"], clicks: returns(:logs, 3s))) == ["backup: 3"]
}

test "half a word is no subject" { expect missing(visits([1, 2, 3], ["enviro"])).is_empty() }

test "a page that only another version has is missing from this one" {
  log = visits([1, 2, 3], ["docker"], clicks: stays(:docker), version: :v2_8)
    + visits([4, 5, 6, 7], ["docker"])
    + visits([8], ["docker"], version: :v2_8)
  expect missing(log) == ["docker: 4"]
  expect subjects(log)[0].elsewhere == [Doc("docker")]
}

test "a subject is named after what people try first" {
  log = visits([1, 2, 3], ["terraform", "pulumi"]) + visits([4], ["pulumi"])
  expect missing(log) == ["terraform, pulumi: 4"]
}

test "people who find another page by its first letters don't give a subject a page" {
  log = visits(crowd(20), ["terraform"]) + visits([1, 2, 3], ["te"], clicks: stays(:roles))
  expect missing(log) == ["terraform: 20"]
}

test "a phrase that has a synonym isn't missing, though few made the change from that very phrase" {
  log = visits([1], ["undo deploy", "rollback deploy"], clicks: stays(:rollback))
    + visits([2, 3], ["undo", "rollback"], clicks: stays(:rollback))
    + visits(crowd(5), ["undo deploy"])
  report =
    report_on(Evidence(attempts_in(log, wherry_docs, Settings {}), wherry_docs), none, Settings {})
  expect report.verdicts_on("undo deploy", wherry_docs)
    == ["The answer is in Rollback, which says “rollback” where people type “undo”."]
  expect report.missing.is_empty()
}

type Crowd = Int where 5 <= it <= 20
type Few = Int where 0 <= it <= 3

test "two subjects are one just when enough of those who gave up went between them" (
  terraform: Crowd,
  proxy: Crowd,
  forwards: Few,
  backwards: Few,
  on_old_version: Few,
) {
  log = visits(crowd(terraform), ["terraform"])
    + visits(crowd(proxy, from: 200), ["proxy"])
    + visits(crowd(forwards, from: 300), ["terraform", "proxy"])
    + visits(crowd(backwards, from: 400), ["proxy", "terraform"])
    + visits(crowd(on_old_version, from: 500), ["proxy"], version: :v2_8)
    // One visitor who comes back counts once, and one who didn't give up doesn't count.
    + visits([100, 100, 100], ["terraform"]).map(it => Search { ..it, at: it.at + 100h })
    + visits([600], ["proxy", "terraform", "install"], clicks: stays(:install))
  went_between = forwards + backwards
  picks: List<Version?> = [none, Version("3.1")]
  for pick in picks {
    rarer = went_between + min(terraform, proxy + if pick is none { on_old_version } else { 0 })
    report = report_on(
      Evidence(attempts_in(log, wherry_docs, Settings {}), wherry_docs),
      pick,
      Settings {},
    )
    expect report.missing.size
      == if went_between >= 2 and 5 * went_between >= rarer { 1 } else { 2 }
  }
}

test "however a title is typed, it's a subject just in the versions that lack its page" {
  (doc, version) = (each(WherryDoc.all), each(WherryVersion.all))
  typed = each("{doc.title}", "how to {doc.title.upper_ascii()}?", keywords_in(doc.title).join("-"))
  expect subjects(visits([1, 2, 3], [typed], version: version)).map(it => it.elsewhere)
    == if has_doc(version, doc) { [] } else { [[doc.doc()]] }
}

test "a title is grouped as a search for it would be" {
  typed = each("rolback", "roll back", "secret", "hookss", "teamroles")
  usual = visits(crowd(5), ["teamroles"], version: :v2_8)
    + visits(crowd(5, from: 200), ["rollback"], version: :v2_8)
    + visits(crowd(5, from: 300), ["hooks"], version: :v2_8)
  expect missing(usual + visits([1, 2, 3], [typed], version: :v2_8)).is_empty()
}

test "part of a title is no answer, and nor is more than one" {
  typed = each("remote", "cache", "cache remote", "release notes", "rollback database")
  expect subjects(visits([1, 2, 3], [typed])).map(it => (it.visitors.size, it.elsewhere))
    == [(3, [])]
}
