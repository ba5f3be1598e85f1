// Mends slips in short words. Such a word says too little by itself, so it's judged by how common
// its whole phrase is.
import ./lookup { Neighbors }
import ./slips { has_short_slip, is_short }
import ./usage { Usage, majority }
import ./wording { Wording }

// The usual words of each phrase that has a slip in a short word.
pub type ShortSlips { usual: Map<List<Text>, List<Text>> }

// `typed_by` has the visitors who searched for each wording. Only finished ones are learnt from.
pub fn ShortSlips.new(typed_by: Map<Wording, Set<Int>>, usage: Usage) -> ShortSlips {
  finished = typed_by.keys()
    .filter(wording => wording.is_finished())
    .sorted_by(wording => (-typed_by[wording].size, wording.words[..]))

  var usual_spellings = List<(List<Text>, Wording)>(), mended = Map<List<Text>, List<Text>>()
  var neighbors = Neighbors()
  for wording in finished {
    meant = neighbors.of(wording.phrase()).first_where(at => {
      (spelling, usual) = usual_spellings[at]
      typed_by[usual].size >= majority * typed_by[wording].size
        and has_short_slip(wording.words, spelling)
        and keeps_words_of_docs(wording.words, usual.words, usage)
    })

    if meant is some(at) {
      mended[wording.words] = usual_spellings[at].1.words
    } else if typed_by[wording].size >= majority {
      for spelling in with_plurals(wording.words, usage) {
        neighbors.add(spelling.join(" "), usual_spellings.size)
        usual_spellings.push((spelling, wording))
      }
    }
  }

  ShortSlips { usual: mended }
}

// Half a word that stays as typed has no slip to mend.
pub fn ShortSlips.mend(self, take wording: Wording) -> Wording {
  if wording.progress == :half_word { return wording }
  words = @usual.get(wording.words) else return wording
  Wording { words, progress: wording.progress }
}

// A phrase, and each spelling of it with a short plural from the docs, since "apsp" is a slip for
// "apps".
fn with_plurals(words: List<Text>, usage: Usage) -> List<List<Text>> {
  var spellings: List<List<Text>> = [words]
  for i, word in words {
    plural = "{word}s"
    if is_short(plural) and usage.singular(plural) == word {
      spellings.push(words[..i] + [plural] + words[i + 1..])
    }
  }

  spellings
}

fn keeps_words_of_docs(words: [Text], usual: [Text], usage: Usage) -> Bool {
  every i, word in words { word == usual[i] or not usage.is_in_docs(word) }
}
