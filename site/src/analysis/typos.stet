// Decides whether two words could be one word with a slip in it.
import unicode

// Shorter words are too often one letter from a different word, as "ssh" is from "ssl".
const shortest_with_typo = 5

// A letter was added, dropped or changed, or two neighbors were swapped. Words with digits are
// left alone, since "node18" isn't a slip for "node16".
pub fn is_typo_of(word: Str, usual: Str) -> Bool {
  if word.size > usual.size + 4 or usual.size > word.size + 4 { return false }
  if usual.char_count() < shortest_with_typo { return false }

  (typed, meant) = differing_parts(word, usual)
  if (typed + meant).any(unicode.is_digit) { return false }
  match (typed.size, meant.size) {
    (0, 1) | (1, 0) | (1, 1) => true
    (2, 2) => typed == meant.reversed()
    else => false
  }
}

// What's left of each word without the start and the end that they share.
fn differing_parts(a: Str, b: Str) -> (List<Char>, List<Char>) {
  start = a.common_prefix(b)
  (a_rest, b_rest) = (a.trim_prefix(start), b.trim_prefix(start))
  end = a_rest.common_suffix(b_rest)
  (a_rest.trim_suffix(end).char_list(), b_rest.trim_suffix(end).char_list())
}
