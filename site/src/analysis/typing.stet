// Tells a half-typed search from one that the visitor meant.
import unicode
import ./numbers { is_dot_in_number }
import ./searches { Search }
import ./settings { Settings }

// Nobody reads a list of results in less time than this.
const glance = 1.5s

// Someone may stop for this long between two words of one phrase.
const pause_between_words = 5s

// Rule 2 of README.md, with its own figures.
pub spec fn is_half_typed(search: Search, next: Search, settings: Settings) -> Bool {
  pause = search.pause_before(next)
  (typed, longer) = (unicode.lower(search.text), unicode.lower(next.text))
  is_replaced = search.clicks.size == 0 and pause <= 1.5s
  is_added_to = longer.starts_with(typed) and pause <= 5s
  has_last_word_finished = longer.strip_prefix(typed) is some(rest) and is_mid_word(typed, rest)
  has_word_finished = (has_last_word_finished or extends_inner_word(typed, longer))
    and pause <= 1m * settings.long_pause_minutes

  search.visitor == next.visitor
    and search.version == next.version
    and search.found_no_page(settings)
    and (search.text.is_blank() or is_replaced or is_added_to or has_word_finished)
}

// Whether `search` was only on the way to `next`.
pub fn is_still_typing(search: Search, next: Search, settings: Settings) -> Bool {
  claim result == is_half_typed(search, next, settings)

  // A search that found its page is never hidden inside another.
  claim if result {
    search.settled_on(settings) is none and search.is_same_reader(next)
  }

  // A search that found no page is half-typed if its visitor added to it within five seconds, in
  // the same version.
  spec is_extended = unicode.lower(next.text).starts_with(unicode.lower(search.text))
  spec is_soon = search.pause_before(next) <= 5s
  claim if is_extended and is_soon and search.is_same_reader(next) {
    result == (search.settled_on(settings) is none)
  }

  if not search.is_same_reader(next) or search.settled_on(settings) is not none { return false }
  if search.text.is_blank() { return true }
  pause = search.pause_before(next)
  if search.clicks.is_empty() and pause <= glance { return true }

  (typed, longer) = (unicode.lower(search.text), unicode.lower(next.text))
  if extends_inner_word(typed, longer) and pause <= settings.long_pause() { return true }
  rest = longer.strip_prefix(typed) else return false
  pause <= if is_mid_word(typed, rest) { settings.long_pause() } else { pause_between_words }
}

// Letters were added to the end of a word that isn't the last, as in "rev deploy" → "revert
// deploy".
fn extends_inner_word(typed: Str, longer: Str) -> Bool {
  start = typed.common_prefix(longer)
  end = typed.trim_prefix(start)
  added = longer.trim_prefix(start).strip_suffix(end) else return false
  not end.is_empty() and is_mid_word(start, added) and not is_mid_word(start, end)
}

fn is_mid_word(typed: Str, rest: Str) -> Bool {
  if typed.strip_suffix(".") is some(before) { return is_dot_in_number(before, rest) }
  if rest.strip_prefix(".") is some(after) { return is_dot_in_number(typed, after) }
  typed.char_list().last() is some(last)
    and unicode.is_word_char(last)
    and rest.char_list().first() is some(next)
    and unicode.is_word_char(next)
}
