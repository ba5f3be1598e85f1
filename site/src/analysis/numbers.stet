// Says where a number begins and ends, since spelling must never turn one into another.
import unicode

// Whether a dot between the two texts belongs to a number, as that of "3.1" does. Any other dot is
// punctuation.
pub fn is_dot_in_number(before: Str, after: Str) -> Bool { do_digits_meet(before, after) }

// Such a word is whole, though it starts another: "3.1" isn't half of "3.10".
pub fn is_dotted_number(word: Str) -> Bool {
  (before, after) = word.cut_last('.')
  after is some(end) and is_dot_in_number(before, end) and ends_with_digit(end)
}

// Whether putting the two together would make one number out of two.
pub fn do_digits_meet(before: Str, after: Str) -> Bool {
  starts_with_digit(after) and ends_with_digit(before)
}

// Each run of digits in a word, with any dots between them.
pub fn numbers_in(word: Str) -> List<Str> {
  unicode
    .split_where(word, c => not unicode.is_digit(c) and c != '.')
    .filter(it => not it.is_empty())
}

pub fn ends_with_digit(text: Str) -> Bool {
  unicode.split_suffix_where(text, unicode.is_digit).1 != ""
}

fn starts_with_digit(text: Str) -> Bool {
  unicode.split_prefix_where(text, unicode.is_digit).0 != ""
}

test is_dotted_number {
  "3.1"     => true
  "node3.1" => true
  "3.1.0"   => true
  "31"      => false
  "3.1s"    => false
}
