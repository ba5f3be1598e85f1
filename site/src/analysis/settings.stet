// The thresholds that a reader may adjust. Their ranges keep any choice from breaking a rule.
import json { Json }

pub type QuickReturn = Int where 5 <= it <= 60
pub type ShortPause = Int where 5 <= it <= 120
pub type LongPause = Int where 2 <= it <= 30
pub type Several = Int where 3 <= it <= 20

pub data Settings {
  // Coming back from a page in fewer seconds than this is an immediate return.
  quick_return_seconds: QuickReturn = 10,
  // After a pause of up to this many seconds, any search goes on with the same attempt.
  short_pause_seconds: ShortPause = 30,
  // After a pause of up to this many minutes, one that shares a word does.
  long_pause_minutes: LongPause = 5,
  // A finding needs this many different visitors behind it.
  several: Several = 3,
}

pub Settings is Json

pub fn Settings.quick_return(self) -> Duration { 1s * @quick_return_seconds }

pub fn Settings.short_pause(self) -> Duration { 1s * @short_pause_seconds }

pub fn Settings.long_pause(self) -> Duration { 1m * @long_pause_minutes }
