test "a page has its address, title, text and versions" {
  pages =
    read_pages("versions,text,title,page\n2.9  2.10,\"Create, revoke\", Keys , /keys \n,,Git,/git")
  expect pages.listings.keys() == [Doc("/keys"), Doc("/git")]
  expect pages.listings.values() == [
    Listing { title: "Keys", text: "Create, revoke", versions: ["2.9", "2.10"] },
    Listing { title: "Git" },
  ]
}

test "the text and the versions may be left out, and so may every page" {
  expect read_pages("page,title\n/git,Git").listings.values() == [Listing { title: "Git" }]
  expect read_pages("page,title").listings.is_empty()
}

fn refusal_of(text: Str) -> Text? {
  _ = read_pages(text) catch refusal { return refusal.reason }
  none
}

test refusal_of {
  "page,title\n/a,A\n/b,A"    => none
  "page,title\n/a,A\n\n/a ,B" => "Line 4 of the pages file lists /a a second time."
  "page,title\n ,A"           => "Line 2 of the pages file has no address."
  "page,title\n/a, "          => "Line 2 of the pages file has no title."
  "page,title\n/a,A, b"       => "Line 2 of the pages file has 3 cells, and the header has 2."
  "title,text\nA,B"           => "The pages file has no “page” column."
}
