import ./wherry { WherryDoc, WherryVersion, has_doc, wherry_docs }
import ../analysis/attempts { attempts_in }
import ../analysis/docs { Doc }
import ../analysis/helpers { stays, visits, wherry_doc, wherry_version }
import ../analysis/settings { Settings }
import ../findings/report { Evidence, Report, report_on }

test "a seed always makes the same month, in which nobody searches while reading a page" {
  log = made_up_log(1)
  expect log == made_up_log(1) and log != made_up_log(2)
  for i in 1..log.size {
    (search, next) = (log[i - 1], log[i])
    expect search.at < next.at
    expect search.pause_before(next) >= 0s
  }
}

test "the analysis finds the troubles that were planted, and no others" {
  set_time_limit(120s)
  report = report_on_month(each(1..=100))

  synonyms = report.synonyms.map(it => "{it.change.from} > {it.change.to}")
  expect synonyms.sorted() == [
    "api key > secrets",
    "clear > purge",
    "cron > schedule",
    "hooks > plugins",
    "https > certificate",
    "revert > rollback",
    "ssl > certificate",
    "undo > rollback",
  ]

  buried = report.buried.map(it => "{it.burial.phrase} > {Str(it.burial.doc)}")
  expect buried.sorted() == ["cache > fresh_builds", "permission > roles", "timeout > limits"]

  expect report.missing.map(it => need_behind(it.phrases[0])).sorted_by(need => Int(need))
    == [Need.docker, :monorepo, :terraform, :proxy, :windows, :backup]
}

test "no synonym is proposed for a phrase that the site's search already answers with its page" {
  set_time_limit(120s)
  for synonym in report_on_month(each(1..=100)).synonyms {
    for phrase in synonym.phrases {
      expect not WherryVersion.all.any(
        it => engine.results_for(phrase, it).has(wherry_doc(synonym.change.doc))
      )
    }
  }
}

test "however little of a word finds a page, the site answers its phrase with that page" {
  set_time_limit(120s)
  doc = each(WherryDoc.all)
  version = WherryVersion.all.first_where(it => has_doc(it, doc)) else panic("a version has it")
  var log = made_up_log(1)
  for word in wherry_docs.words_of(doc.doc()) {
    for size in 1..=word.size {
      start = word.first_bytes(size)
      if not engine.results_for(start, version).has(doc) { continue }
      log.append(visits([regulars + 1], [start], clicks: stays(doc), version: version))
    }
  }

  for attempt in attempts_in(log, wherry_docs, Settings {})
      .filter(it => it.settled_on == doc.doc()) {
    expect engine.results_for(attempt.last_step().phrase(), wherry_version(attempt.version()))
      .has(doc)
  }
}

test "every slip and half-typed search is read as a phrase that was meant" {
  set_time_limit(120s)
  for attempt in attempts_in(made_up_log(each(1..=100)), wherry_docs, Settings {}) {
    for phrase in attempt.phrases { expect Need.all.any(need => need.phrases.has(phrase)) }
  }
}

test "four visitors who stop at “bac” aren't a subject beside “backup”" {
  report = report_on_month(529)
  expect report.missing.map(it => it.phrases[0])
    == ["terraform", "proxy", "docker", "windows", "monorepo", "backup"]
}

test "two visitors who move on don't put “docker” inside “terraform”" {
  subjects = report_on_month(816).missing.map(it => (it.phrases[0], it.visitors.size, it.elsewhere))
  expect subjects[..2] == [("terraform", 42, []), ("docker", 37, [Doc("docker")])]
}

test "with a version picked, only the troubles that it has are listed" {
  set_time_limit(120s)
  attempts = attempts_in(made_up_log(each(1..=100)), wherry_docs, Settings {})
  for version in WherryVersion.all {
    report = report_on(Evidence(attempts, wherry_docs), version.version(), Settings {})
    expect report.synonyms.size > 0 and report.buried.size > 0 and report.missing.size > 0
    for synonym in report.synonyms {
      expect synonym.phrases.all(
        phrase => need_behind(phrase).docs.has(wherry_doc(synonym.change.doc))
      )
    }

    for page in report.buried {
      expect need_behind(page.burial.phrase).docs.has(wherry_doc(page.burial.doc))
    }

    for subject in report.missing {
      expect not need_behind(subject.phrases[0]).docs.any(doc => has_doc(version, doc))
    }
  }
}

fn report_on_month(month: Int) -> Report {
  report_on(
    Evidence(attempts_in(made_up_log(month), wherry_docs, Settings {}), wherry_docs),
    none,
    Settings {},
  )
}

fn need_behind(phrase: Str) -> Need {
  Need.all.first_where(need => need.phrases.has(phrase)) else panic("nobody needs {phrase}")
}
