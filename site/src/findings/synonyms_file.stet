// Writes the synonyms for the reader to copy into their search engine.
import ./synonyms { Synonym }

// In the format of Solr and Elasticsearch. The old words stay, since other pages may have them.
pub fn synonyms_file(synonyms: [Synonym]) -> Text {
  lines = synonyms.map(it => "{it.change.from} => {it.change.from}, {it.change.to}\n")
  Set.of(lines).keys().join("")
}
