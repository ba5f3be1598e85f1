// Reads the pages file.
import ../analysis/docs { Doc, Docs, Listing, Version }
import ./sheet { Refusal, read_sheet }

pub fn read_pages(text: Str) -> Docs {
  sheet = read_sheet(text, "The pages file", ["page", "title"])
  var listings = Map<Doc, Listing>()
  for line in sheet.lines {
    doc = Doc(sheet.cell(line, "page").trim())
    title = sheet.cell(line, "title").trim()
    place = "Line {line.number} of the pages file"
    if not sheet.is_whole(line) { fail Refusal { reason: "{place} {sheet.miscount(line)}." } }
    if doc == "" { fail Refusal { reason: "{place} has no address." } }
    if title.is_empty() { fail Refusal { reason: "{place} has no title." } }
    if listings.has(doc) {
      fail Refusal { reason: "{place} lists {Str(doc)} a second time." }
    }

    versions = sheet.cell(line, "versions").words().list().map(number => Version(number))
    listings[doc] = Listing { title, text: sheet.cell(line, "text"), versions }
  }

  Docs(listings)
}
