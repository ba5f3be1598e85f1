// Says what each search is read as. It's learnt from a log in stages, each of which uses only those
// before it: the spelling of each word, then the slips in short words, and then the openings.
import ./searches { Search }
import ./short_slips { ShortSlips }
import ./spelling { Speller }
import ./unfinished { FirstLetters, openings_in }
import ./usage { Usage }
import ./wording { Wording }
import ./words { keywords_in }

// A search of more characters than this was pasted. Its spelling is left alone, and teaches
// nothing.
const longest_spelt = 300

pub type Phrasebook {
  speller: Speller,
  first_letters: FirstLetters,
  short_slips: ShortSlips,
  // How each text in the log is read. Only these can be openings.
  in_log: Map<Text, Wording>,
}

pub fn Phrasebook.new(
  searches: [Search],
  vocabulary: [Text],
  title_words: [Text] = [],
) -> Phrasebook {
  typed_by = visitors_by_text(searches)
  speller = Speller(Usage(typed_by, vocabulary))
  first_letters = FirstLetters(vocabulary, title_words)
  spelt = Map.of(typed_by.keys(), text => (text, first_letters.judge(text, speller.spell(text))))

  short_slips = ShortSlips(visitors_by_wording(spelt, typed_by), speller.usage)
  mended = Map.of(typed_by.keys(), text => (text, short_slips.mend(spelt[text])))

  openings = Set.of(openings_in(mended, typed_by, speller.usage))
  in_log = Map.of(typed_by.keys(), text => {
    (text, if openings.has(text) { mended[text].as_opening() } else { mended[text] })
  })

  Phrasebook { speller, first_letters, short_slips, in_log }
}

// The text needn't be in the log, since titles are read too.
pub fn Phrasebook.read(self, text: Str) -> Wording {
  if @in_log.get(text) is some(wording) { return wording }
  if is_pasted(text) { return Wording.of_whole_words(keywords_in(text)) }
  @short_slips.mend(@first_letters.judge(text, @speller.spell(text)))
}

pub fn Phrasebook.usage(self) -> read Usage { @speller.usage }

fn is_pasted(text: Str) -> Bool { text.char_count() > longest_spelt }

fn visitors_by_text(searches: [Search]) -> Map<Text, Set<Int>> {
  var visitors = Map<Text, Set<Int>>()
  for search in searches {
    if not is_pasted(search.text) {
      visitors.get_or_insert(search.text, Set()).add(search.visitor)
    }
  }

  visitors
}

fn visitors_by_wording(
  wordings: Map<Text, Wording>,
  typed_by: Map<Text, Set<Int>>,
) -> Map<Wording, Set<Int>> {
  var visitors = Map<Wording, Set<Int>>()
  for text, wording in wordings {
    visitors.get_or_insert(wording, Set()).add_all(typed_by[text])
  }

  visitors
}
