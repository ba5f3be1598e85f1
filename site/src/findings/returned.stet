// Works out which pages the search returns for a phrase, from the results of all its spellings.
import ../analysis/attempts { Attempt }
import ../analysis/steps { Step }
import ../analysis/docs { Doc, Version }

// Someone's finished search for the phrase, in any spelling, had the page among its results.
pub spec fn has_returned(attempts: [Attempt], phrase: Str, version: Version, doc: Doc) -> Bool {
  any attempt in attempts {
    attempt.version() == version and any_returned(attempt.steps, phrase, doc)
  }
}

spec fn any_returned(steps: [Step], phrase: Str, doc: Doc) -> Bool {
  any step in steps {
    step.wording.is_finished() and step.phrase() == phrase and step.search().results.has(doc)
  }
}

pub type Returned { results: Map<Text, Map<Version, Set<Doc>>> }

pub spec fn Returned.is_that_of(self, attempts: [Attempt]) -> Bool {
  every phrase: Text, version: Version, doc: Doc {
    @has(phrase, version, doc) == has_returned(attempts, phrase, version, doc)
  }
}

pub fn Returned.new(attempts: [Attempt]) -> Returned {
  claim every phrase: Text, version: Version, doc: Doc {
    result.has(phrase, version, doc) == has_returned(attempts, phrase, version, doc)
  }

  var returned = Returned { results: Map() }
  for attempt in attempts { returned.add_steps(attempt.steps, attempt.version()) }

  returned
}

fn Returned.add_steps(edit self, steps: [Step], version: Version) {
  claim every phrase: Text, other: Version, doc: Doc {
    @has(phrase, other, doc)
      == (old @has(phrase, other, doc) or (other == version and any_returned(steps, phrase, doc)))
  }

  for step in steps {
    // Half a word matches all kinds of pages that the whole word doesn't.
    if step.wording.is_finished() { @add(step.phrase(), version, step.search().results) }
  }
}

fn Returned.add(edit self, phrase: Text, version: Version, results: [Doc]) {
  claim every tried: Text, other: Version, doc: Doc {
    @has(tried, other, doc)
      == (old @has(tried, other, doc)
        or (tried == phrase and other == version and results.has(doc)))
  }

  edit pages = @results.get_or_insert(phrase, Map()).get_or_insert(version, Set())
  for doc in results { pages.add(doc) }
}

pub fn Returned.has(self, phrase: Text, version: Version, doc: Doc) -> Bool {
  @results.get(phrase) is some(versions) and versions.get(version) is some(pages) and pages.has(doc)
}

pub fn Returned.has_anywhere(self, phrase: Text, doc: Doc) -> Bool {
  claim result == any version: Version { @has(phrase, version, doc) }

  @results.get(phrase) is some(versions) and versions.any((_, pages) => pages.has(doc))
}
