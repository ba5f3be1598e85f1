// Works out which pages the search returns for a phrase, from the results of all its spellings.
import ../analysis/attempts { Attempt }
import ../analysis/steps { Step }
import ../analysis/docs { Doc, Version }

// Someone's finished search for the phrase, in any spelling, had the page among its results.
pub spec fn has_returned(attempts: [Attempt], phrase: Str, version: Version, doc: Doc) -> Bool {
  any attempt in attempts {
    attempt.version() == version and any_returned(attempt.steps, phrase, doc)
  }
}

spec fn any_returned(steps: [Step], phrase: Str, doc: Doc) -> Bool {
  any step in steps {
    step.wording.is_finished and step.phrase() == phrase and step.search().results.has(doc)
  }
}

pub type Returned { results: Set<(Text, Version, Doc)> }

pub spec fn Returned.is_that_of(self, attempts: [Attempt]) -> Bool {
  every phrase: Text, version: Version, doc: Doc {
    @has(phrase, version, doc) == has_returned(attempts, phrase, version, doc)
  }
}

pub fn Returned.new(attempts: [Attempt]) -> Returned {
  claim every phrase: Text, version: Version, doc: Doc {
    result.has(phrase, version, doc) == has_returned(attempts, phrase, version, doc)
  }

  Returned {
    results: Set.of(attempts.flat_map(attempt => results_in(attempt.steps, attempt.version()))),
  }
}

fn results_in(steps: [Step], version: Version) -> List<(Text, Version, Doc)> {
  claim every phrase: Text, other: Version, doc: Doc {
    result.has((phrase, other, doc)) == (other == version and any_returned(steps, phrase, doc))
  }

  // Half a word matches all kinds of pages that the whole word doesn't.
  finished = steps.filter(step => step.wording.is_finished)
  finished.flat_map(step => step.search().results.map(doc => (step.phrase(), version, doc)))
}

pub fn Returned.has(self, phrase: Text, version: Version, doc: Doc) -> Bool {
  @results.has((phrase, version, doc))
}

pub fn Returned.has_anywhere(self, phrase: Text, doc: Doc) -> Bool {
  claim result == any version: Version { @has(phrase, version, doc) }

  @results.keys().any(((other, _, page)) => other == phrase and page == doc)
}
