// Tells a half-typed search from one that the visitor meant.
import unicode
import ./searches { Search }
import ./settings { Settings }

// Nobody reads a list of results in less time than this.
const glance = 1.5s

// Someone may stop for this long between two words of one phrase.
const pause_between_words = 5s

// Whether `search` was only on the way to `next`.
pub fn is_still_typing(search: Search, next: Search, settings: Settings) -> Bool {
  // A search that found its page is never hidden inside another.
  claim if result {
    search.settled_on(settings) is none and search.is_same_reader(next)
  }

  // A search that found no page, and that its visitor added to within five seconds, is half-typed.
  spec is_extended = unicode.lower(next.text).starts_with(unicode.lower(search.text))
  spec is_soon = search.pause_before(next) <= 5s
  claim if is_extended and is_soon and search.is_same_reader(next) {
    result == (search.settled_on(settings) is none)
  }

  if not search.is_same_reader(next) or search.settled_on(settings) is not none { return false }
  pause = search.pause_before(next)
  if search.clicks.is_empty() and pause <= glance { return true }

  (typed, longer) = (unicode.lower(search.text), unicode.lower(next.text))
  rest = longer.strip_prefix(typed) else return false
  pause <= if is_mid_word(typed, rest) { settings.long_pause() } else { pause_between_words }
}

fn is_mid_word(typed: Str, rest: Str) -> Bool {
  typed.char_list().last() is some(last)
    and unicode.is_word_char(last)
    and rest.char_list().first() is some(next)
    and unicode.is_word_char(next)
}
