// Decides whether two words could be one word with a slip in it.
import unicode
import ./numbers { numbers_in }

// A word of this many letters is long enough to show a slip by itself. Shorter ones are too often
// one letter from a different word, as "ssh" is from "ssl".
const shortest_long_word = 5

// Below this, even the rest of the phrase can't tell a slip from a word, as "cli" is from "ci".
const shortest_with_slip = 3

// UTF-8 takes up to this many bytes for a letter.
const most_bytes_in_letter = 4

// Whether `word` is a slip for `usual`, which is long enough to be judged by itself.
pub fn is_long_slip(word: Str, usual: Str) -> Bool {
  // A slip adds or drops one letter at most, so the sizes rule most pairs out without reading them.
  if (word.size - usual.size).abs() > most_bytes_in_letter { return false }
  usual.char_count() >= shortest_long_word and is_one_slip_from(word, usual)
}

// Whether two phrases differ only by a slip in a word that's too short for `is_long_slip`.
pub fn has_short_slip(words: [Text], usual: [Text]) -> Bool {
  if words.size != usual.size { return false }
  for i, word in words {
    if word == usual[i] { continue }
    return words[i + 1..] == usual[i + 1..] and is_short_slip(word, usual[i], words.size == 1)
  }

  false
}

pub fn is_short(word: Str) -> Bool { shortest_with_slip <= word.char_count() < shortest_long_word }

fn is_short_slip(word: Str, usual: Str, is_alone: Bool) -> Bool {
  if not is_short(usual) or not is_one_slip_from(word, usual) { return false }
  (typed, meant) = (word.char_list(), usual.char_list())

  // Swapping or doubling a letter seldom makes another word.
  is_doubled = any i in 0..meant.size { typed == meant[..i + 1] + meant[i..] }
  if is_doubled or typed.sorted() == meant.sorted() { return true }

  // Any other slip often does, as "git" does with "gist", so other words have to bear it out. Even
  // then, "ssh key" isn't "ssl key", and "npm install" isn't "pnpm install".
  not is_alone and typed.size != meant.size and typed[0] == meant[0]
}

// A letter was added, dropped or changed, or two neighbors were swapped. Numbers are left alone,
// since "node18" isn't a slip for "node16", nor for "node1.8".
pub fn is_one_slip_from(word: Str, usual: Str) -> Bool {
  (typed, meant) = differing_parts(word, usual)
  if (typed + meant).any(unicode.is_digit) { return false }
  is_one_slip = match (typed.size, meant.size) {
    (0, 1) | (1, 0) | (1, 1) => true
    (2, 2) => typed == meant.reversed()
    else => false
  }

  is_one_slip and numbers_in(word) == numbers_in(usual)
}

// What's left of each word without the start and the end that they share.
fn differing_parts(a: Str, b: Str) -> (List<Char>, List<Char>) {
  start = a.common_prefix(b)
  (a_rest, b_rest) = (a.trim_prefix(start), b.trim_prefix(start))
  end = a_rest.common_suffix(b_rest)
  (a_rest.trim_suffix(end).char_list(), b_rest.trim_suffix(end).char_list())
}
