// Short ways to write a log's file by hand.

pub const header = "visitor,time,event,query,results,page,version\n"

pub const five_pages = """
  page,title,text,versions
  /undo,Reverting,Revert a release,
  /keys,Keys,"Create, rotate and revoke",
  /old/git,Git,,2.9
  /git,Git,,2.10
  /helm,Helm,,2.10
  """

// The visitor fails with "rollback", and finds Reverting with "revert".
pub fn rewording(visitor: Str, click_at: Str = "2027-01-04T09:00:12Z") -> Text {
  "{visitor},2027-01-04T09:00:00Z,search,rollback,,,2.10\n"
    + "{visitor},2027-01-04T09:00:10Z,search,revert,/undo,,2.10\n"
    + "{visitor},{click_at},click,,,/undo,\n"
}

pub fn three_rewordings() -> Text {
  header + rewording("ann") + rewording("bob") + rewording("cy")
}

// That, and then five rows that are left out. Three of them are bad.
pub fn with_bad_rows() -> Text {
  three_rewordings()
    + rewording("dee", click_at: "yesterday")
    + ",2027-01-04T09:00:00Z,search,rollback,,,2.10\n"
    + "eve,2027-01-04T09:00:00Z,click,,,/keys,\n"
}

// Each of the visitors makes the searches, ten seconds apart, on that day of January. Only the last
// gets results, which are just the page that they settle on unless they're given.
pub fn searching_as(
  visitors: [Text],
  queries: [Str],
  opens: Str = "",
  results: Str? = none,
  version: Str = "2.10",
  day: Int = 4,
) -> Text {
  var rows = ""
  for visitor in visitors {
    start = "{visitor},2027-01-{day.zero_pad(2)}T09"
    for i, query in queries {
      listed = if i < queries.size - 1 { "" } else { results else opens }
      rows.add("{start}:00:{i}0Z,search,{query},{listed},,{version}\n")
    }

    if opens != "" { rows.add("{start}:01:00Z,click,,,{opens},\n") }
  }

  rows
}

// That many visitors do so. They're named after what they do, so that they differ from any others.
pub fn searching(
  visitors: Int,
  queries: [Str],
  opens: Str = "",
  results: Str? = none,
  version: Str = "2.10",
) -> Text {
  deed = "{queries.map(query => query.first_bytes(20)).join("/")} {opens} {version}"
  names = List.filled_by(visitors, i => "{deed} {i + 1}")
  searching_as(names, queries, opens: opens, results: results, version: version)
}

// Each row has an address, a title and a text.
pub fn pages_of(rows: [Str]) -> Text { "page,title,text\n{rows.join("\n")}" }

// Nobody finds anything, though `five_pages` has a Git in each version, and Helm in one.
pub fn git_and_helm() -> Text {
  header
    + searching(3, ["git"])
    + searching(3, ["git"], version: "2.9")
    + searching(3, ["helm"], version: "2.9")
}

// That many findings for each list. The numbers keep their words from being read as slips.
pub fn many_findings(count: Int) -> Text {
  var log: Text = header
  for number in 100..100 + count {
    log.add(searching(3, ["lost{number}"]))
    log.add(searching(3, ["low{number}"], opens: "/git", results: "/a /b /c /git"))
    for name in ["ann", "bob", "cy"] {
      log.add(rewording("{name}{number}").replace("rollback", "undo{number}"))
    }
  }

  log
}
