import ../sample/wherry { WherryDoc, wherry_docs }
import ../analysis/attempts { attempts_in }
import ../analysis/helpers { crowd, stays, visits }
import ../analysis/searches { Search }
import ../analysis/settings { Settings }
import ./report { Evidence, report_on }

// Fifty visitors give up on each phrase of one subject, beside those in the log.
fn detour_with(log: [Search]) -> Detour? {
  lost = visits(crowd(50), ["terraform", "pulumi"])
  subjects = report_on(
    Evidence(attempts_in(lost + log, wherry_docs, Settings {}), wherry_docs),
    none,
    Settings {},
  ).missing
  expect subjects.map(it => it.phrases.sorted()) == [["pulumi", "terraform"]]
  subjects[0].detour
}

fn go_on(visitors: [Int], phrase: Str, doc: WherryDoc) -> List<Search> {
  visits(visitors, [phrase, doc.title], clicks: stays(doc))
}

test "it takes three different visitors, from any of the subject's phrases, to one page" {
  two = go_on([1, 2], "terraform", :install)
  expect detour_with(two + go_on([3], "pulumi", :install)) == Detour { doc: "install", visitors: 3 }
  expect detour_with(two + go_on([3, 4], "pulumi", :logs)) is none
  expect detour_with(go_on([1, 2, 2], "terraform", :install)) is none
  expect detour_with(visits([1, 2], ["terraform", "pulumi", "install"], clicks: stays(:install)))
    is none
}

test "the page with the most visitors is named" {
  log = go_on([1, 2, 3], "terraform", :install) + go_on([4, 5, 6, 7], "terraform", :logs)
  expect detour_with(log) == Detour { doc: "logs", visitors: 4 }
}

test "of two pages that tie, the one whose title is first in the alphabet is named" {
  docs = WherryDoc.all.sorted_by(doc => doc.title.lower_ascii())
  at = each(1..docs.size)
  log = go_on([1, 2, 3], "terraform", docs[at]) + go_on([4, 5, 6], "terraform", docs[at - 1])
  expect detour_with(log) == Detour { doc: docs[at - 1].doc(), visitors: 3 }
}

test "visitors who found a page that only another version has didn't stray" {
  log = visits(crowd(50), ["docker"])
    + visits([1, 2, 3], ["docker"], clicks: stays(:docker), version: :v2_8)
  subjects = report_on(
    Evidence(attempts_in(log, wherry_docs, Settings {}), wherry_docs),
    none,
    Settings {},
  ).missing
  expect subjects.map(it => (it.elsewhere, it.detour)) == [([Doc("docker")], none)]
}
