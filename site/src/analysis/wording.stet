// What a search is read as: its keywords in their usual spelling, and how far the typing got.

pub type Progress =
  // The visitor typed all that they meant to.
  | finished
  // It has no words, or they're only the start of a far commoner phrase or of its page's words.
  | unfinished
  // It stops in the middle of its last word, which is read as the word that it seems to start.
  | completed_word
  // It stops in the middle of its last word, and nothing shows which, so that stays as typed.
  | half_word

pub data Wording { words: List<Text>, progress: Progress }

// A search whose words are all whole is finished, if it has any.
pub fn Wording.of_whole_words(take words: List<Text>) -> Wording {
  Wording { progress: if words.is_empty() { :unfinished } else { :finished }, words }
}

pub fn Wording.is_finished(self) -> Bool { @progress == :finished }

// The same words, as only the start of a longer phrase.
pub fn Wording.as_opening(self) -> Wording {
  Wording { words: @words, progress: if @is_finished() { :unfinished } else { @progress } }
}

// A loaded log may have a page that was opened from an empty box, and that too needs a name.
pub fn Wording.phrase(self) -> Text {
  if @words.is_empty() { "(no words)" } else { @words.join(" ") }
}
