// A search as Wherry's own site records it. The reader's visits are saved in this form.
import json { Json }
import time
import ../analysis/searches { Click, Search }
import ./wherry { WherryDoc, WherryVersion }

pub data SiteClick { doc: WherryDoc, back_after: time.Milliseconds? }

pub data SiteSearch {
  visitor: Int,
  at: Moment,
  version: WherryVersion,
  text: Text,
  results: List<WherryDoc> = [],
  clicks: List<SiteClick> = [],
}

pub SiteClick is Json
pub SiteSearch is Json

pub fn as_log(searches: [SiteSearch]) -> List<Search> {
  searches.map(search => Search {
    visitor: search.visitor,
    at: search.at,
    version: search.version.version(),
    text: search.text,
    results: search.results.map(page => page.doc()),
    clicks: search.clicks.map(click => Click {
      doc: click.doc.doc(),
      back_after: click.back_after,
    }),
  })
}
