// Short ways to write a log by hand.
import ../sample/engine
import ../sample/wherry { WherryDoc, WherryVersion }
import ./docs { Doc, Version }
import ./phrasebook { Phrasebook }
import ./searches { Click, Search }

// A test that makes up its own log takes one of these, for `random.new`.
pub type Seed = Int where 0 <= it < 1_000_000

// A search that has the results that the site would really give.
pub fn search(
  second: Int,
  text: Str,
  clicks: List<Click> = [],
  visitor: Int = 1,
  version: WherryVersion = :v3_1,
) -> Search {
  at = Moment.epoch() + 1s * second
  results = engine.results_for(text, version).map(page => page.doc())
  Search { visitor, at, version: version.version(), text, results, clicks }
}

pub fn stays(doc: WherryDoc) -> List<Click> { [Click { doc: doc.doc(), back_after: none }] }

pub fn returns(doc: WherryDoc, after: Duration) -> List<Click> {
  [Click { doc: doc.doc(), back_after: after }]
}

pub fn wherry_doc(doc: Doc) -> WherryDoc {
  WherryDoc.from_name(Str(doc)) else panic("Wherry has no such page")
}

pub fn wherry_version(version: Version) -> WherryVersion {
  WherryVersion.all.first_where(it => it.version() == version)
    else panic("Wherry has no such version")
}

// That many different visitors, numbered in turn.
pub fn crowd(size: Int, from: Int = 100) -> List<Int> { List.filled_by(size, i => from + i) }

// Each visitor tries the phrases in turn, and opens `clicks` from the last. A visitor who's listed
// twice comes back another hour.
pub fn visits(
  visitors: [Int],
  phrases: [Str],
  clicks: List<Click> = [],
  version: WherryVersion = :v3_1,
  seconds_apart: Int = 10,
) -> List<Search> {
  var log = List<Search>()
  for hour, visitor in visitors {
    for i, phrase in phrases {
      opened = if i == phrases.size - 1 { clicks } else { [] }
      second = 3600 * hour + seconds_apart * i
      log.push(search(second, phrase, clicks: opened, visitor: visitor, version: version))
    }
  }

  log
}

// Each text is searched for by as many visitors as its number says.
pub fn log_of(texts: [(Str, Int)]) -> List<Search> {
  var log = List<Search>()
  for (text, visitors) in texts {
    for _ in 0..visitors { log.push(search(0, text, visitor: log.size)) }
  }

  log
}

// Each of these is a slip, a plural or the start of another.
pub const near_words: List<Text> = [
  "api", "aip", "ap", "apis", "key", "kye", "cache", "cahce", "caches", "cach",
]

pub type NearWord = Int where 0 <= it < 10
pub type Crowd = Int where 1 <= it <= 9
pub data Typed { first: NearWord, second: NearWord?, visitors: Crowd }
pub type Typings = List<Typed> where it.size <= 8

pub fn Typed.words(self) -> List<Text> {
  if @second is some(second) {
    [near_words[@first], near_words[second]]
  } else {
    [near_words[@first]]
  }
}

pub fn log_from(typings: [Typed]) -> List<Search> {
  texts = typings.map(it => (it.words().join(" "), it.visitors))
  log_of(texts.map(((text, visitors)) => (text[..], Int(visitors))))
}

pub fn learn(texts: [(Str, Int)], vocabulary: [Text] = []) -> Phrasebook {
  Phrasebook(log_of(texts), vocabulary)
}

// Each is in the docs with its plural.
pub const pairs: List<Text> = ["certificate", "certificates", "app", "apps", "preview", "previews"]

pub fn phrase(book: Phrasebook, text: Str) -> Text { book.read(text).phrase() }
