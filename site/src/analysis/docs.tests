fn docs() -> Docs {
  var listings = Map<Doc, Listing>()
  listings["/undo"] = Listing { title: "reverting", text: "Revert a release" }
  listings["/old/git"] = Listing { title: "Git", versions: ["2.9"] }
  listings["/git"] = Listing { title: "Git", versions: ["2.10"] }
  listings["/zip"] = Listing { title: "Zip" }
  Docs(listings)
}

test "versions are in the order of their numbers, each once, and no version is last" {
  versions: List<Version> = ["", "2.10", "latest", "10.0", "v2.9.1", "2.9", "2.10", "beta"]
  expect in_order(versions).map(it => it.label())
    == ["2.9", "v2.9.1", "2.10", "10.0", "beta", "latest", "No version"]
}

test "a page is in the versions that it lists, or in all, and no version has every page" {
  expect docs().has("2.9", "/old/git") and not docs().has("2.10", "/old/git")
  expect docs().has("2.10", "/undo")
  expect docs().has(no_version, "/old/git")
}

test "pages that share a title are shown with their addresses" {
  pages: List<Doc> = ["/undo", "/old/git", "/git"]
  expect pages.map(doc => docs().name(doc)) == ["reverting", "Git (/old/git)", "Git (/git)"]
}

test "a page that isn't listed is shown by its address, has no words and is in every version" {
  expect docs().name("/helm") == "/helm"
  expect docs().words_of("/helm").is_empty()
  expect docs().has("2.9", "/helm")
}

test "a page's words are those of its title and its text, and not of its address" {
  expect docs().words_of("/undo") == ["reverting", "revert", "a", "release"]
  expect docs().vocabulary == ["reverting", "revert", "a", "release", "git", "zip"]
}

test "titles are in alphabetical order whatever their case, and then go by address" {
  expect docs().listings.keys().sorted_by(doc => docs().title_order(doc)).map(doc => Text(doc))
    == ["/git", "/old/git", "/undo", "/zip"]
}
