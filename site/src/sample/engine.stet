// The search box on Wherry's site. Like many real ones, it knows no synonyms and forgives no slips.
import ../analysis/words { keywords_in, words_in }
import ./wherry { WherryDoc, WherryVersion, has_doc }

data Entry { doc: WherryDoc, title: List<Text>, summary: List<Text> }

const index: List<Entry> = WherryDoc.all.map(doc => {
  Entry { doc, title: words_in(doc.title), summary: words_in(doc.summary) }
})

// The pages that have every word of the text. Those with more of them in the title come first.
pub fn results_for(text: Str, version: WherryVersion) -> List<WherryDoc> {
  wanted = keywords_in(text)
  if wanted.is_empty() { return [] }

  var found = List<(WherryDoc, Int)>()
  for entry in index {
    if not has_doc(version, entry.doc) { continue }
    if wanted.all(word => mentions(entry.title, word) or mentions(entry.summary, word)) {
      found.push((entry.doc, wanted.count(word => mentions(entry.title, word))))
    }
  }

  found.sort_by(((_, in_title)) => -in_title)
  found.map(((doc, _)) => doc)
}

// The box searches as people type, so the start of a word is enough.
fn mentions(words: [Text], start: Str) -> Bool { words.any(word => word.starts_with(start)) }

test "a page has to have every word, and may be found by the start of one" {
  expect results_for("How to rollb", :v3_1) == [WherryDoc.rollback]
  expect results_for("rollback secrets", :v3_1).is_empty()
  expect results_for("how to", :v3_1).is_empty()
}

test "a match in the title comes first" {
  expect results_for("cache", :v3_1)[..3] == [WherryDoc.cache_api, :remote_cache, :notes_3_1]
}

test "each version has its own pages" {
  expect results_for("hooks", :v2_8) == [WherryDoc.hooks]
  expect results_for("hooks", :v3_0).is_empty()
}
