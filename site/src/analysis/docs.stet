// The documentation that a log's visitors were searching: its pages, and which versions have them.
import extra/text_order
import ./words { words_in }

// A page is known by its address.
pub type Doc = distinct Text

// A version is known by its number, such as 2.10.
pub type Version = distinct Text

// Where a search is if it gave no version.
pub const no_version = Version("")

pub fn Version.label(self) -> Text {
  if self == no_version { "No version" } else { Text(self) }
}

// 2.9 is before 2.10. Those with no number come after, and `no_version` is last.
pub fn in_order(versions: [Version]) -> List<Version> {
  Set.of(versions).keys().sorted_by(version => {
    text = Str(version)
    digit_at = text.bytes.find_where(byte => byte.is_digit())
    number = text_order.sort_key(text[(digit_at else 0)..])
    (version == no_version, digit_at is none, number, version)
  })
}

// A page that lists no versions is in all of them.
pub data Listing { title: Text, text: Text = "", versions: List<Version> = [] }

// A page that isn't listed has no title or words, and is in every version.
pub type Docs {
  pub readonly listings: Map<Doc, Listing>,
  words: Map<Doc, List<Text>>,
  shared_titles: Set<Text>,
  // Every word that the pages use, in any version.
  pub readonly vocabulary: List<Text>,
}

pub fn Docs.new(listings: Map<Doc, Listing>) -> Docs {
  var words = Map<Doc, List<Text>>(), vocabulary = Set<Text>()
  var titles = Set<Text>(), shared_titles = Set<Text>()
  for doc, listing in listings {
    used = Set.of(words_in("{listing.title} {listing.text}"))
    vocabulary.add_all(used)
    words[doc] = used.keys()
    if titles.has(listing.title) { shared_titles.add(listing.title) }
    titles.add(listing.title)
  }

  Docs { listings, words, shared_titles, vocabulary: vocabulary.keys() }
}

pub fn Docs.has(self, version: Version, doc: Doc) -> Bool {
  @listings.get(doc) is not some(listing)
    or listing.versions.is_empty()
    or listing.versions.has(version)
    or version == no_version
}

pub fn Docs.words_of(self, doc: Doc) -> [Text] {
  if @words.get(doc) is some(words) { words[..] } else { [] }
}

pub fn Docs.title_words(self) -> List<Text> {
  @listings.keys().flat_map(doc => words_in(@listings[doc].title))
}

// What the dashboard calls a page. No two that are listed have the same name.
pub fn Docs.name(self, doc: Doc) -> Text {
  listing = @listings.get(doc) else return Text(doc)
  if @shared_titles.has(listing.title) { "{listing.title} ({Str(doc)})" } else { listing.title }
}

// Puts pages in the alphabetical order of their titles, and then of their addresses.
pub fn Docs.title_order(self, doc: Doc) -> (Text, Doc) {
  (text_order.sort_key(@listings.get(doc)?.title else Text(doc)), doc)
}
