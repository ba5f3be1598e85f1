// Writes docs and searches as the two files that "Load my log" takes.
import csv
import ../analysis/docs { Doc, Docs }
import ../analysis/searches { Search }

// Wherry's pages have bare names, which wouldn't look like addresses.
fn address_of(doc: Doc) -> Text { "/{Str(doc)}" }

pub fn pages_file(listed: Docs) -> Text {
  var file = csv.Writer.for_programs(',')
  file.write_row(["page", "title", "text", "versions"])
  for doc, listing in listed.listings {
    versions = listing.versions.map(version => Text(version)).join(" ")
    file.write_row([address_of(doc), listing.title, listing.text, versions])
  }

  file.take_text()
}

// A click has no time of its own, so it's put where its visitor was last on the results.
pub fn log_file(searches: [Search]) -> Text {
  var file = csv.Writer.for_programs(',')
  file.write_row(["visitor", "time", "event", "query", "results", "page", "version"])
  for search in searches {
    visitor = "{search.visitor}"
    results = search.results.map(address_of).join(" ")
    var now = search.at
    file.write_row([visitor, "{now}", "search", search.text, results, "", Text(search.version)])
    for click in search.clicks {
      file.write_row([visitor, "{now}", "click", "", "", address_of(click.doc), ""])
      now += click.back_after else continue
      file.write_row([visitor, "{now}", "back", "", "", "", ""])
    }
  }

  file.take_text()
}
