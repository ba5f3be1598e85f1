// The log that the reader has loaded, if any. The browser keeps its two files just as they were
// given, and all else is worked out from them again at each visit.
import json { Json }
import storage
import tasks
import ./loading/loaded_log { LoadedLog, read_log }
import ./loading/sheet { Refusal }
import ./selection

// Both are saved as one file, so that a log can never be kept with another's pages.
data LogFiles { name: Text, log: Text, pages: Text }
LogFiles is Json { is_saved = true }

const storage_key = "own-log"

// A large log holds up the page, which should first have shown that it's working.
pub const time_to_draw = 100ms

pub table Trouble | message: Str {
  not_kept        | "This browser couldn't keep your log, so it will be gone after a reload."
  not_opened      | "The log that this browser kept couldn't be opened. Load it again, or forget it."
  not_shown       | "Your log couldn't be shown, so it's been set aside. Try again, or forget it."
  cut_short       | "Your log couldn't be shown last time, so it's been set aside. Try again, or forget it."
  not_erased      | "This browser couldn't erase your log, so it may be back after a reload."
  no_storage      | "This browser wouldn't open its storage, so any log that it kept isn't shown."
}

pub var loaded: LoadedLog? = none
pub var file_name = ""
pub var trouble: Trouble? = none

// It's true until the browser has said whether it has a log, and that has been read.
pub var is_opening = true

// It goes up whenever the log changes, so that views can start afresh.
pub var edition = 0

// It's true while any tab is working on the log, so it stays true if that froze or killed the tab.
live is_underway = storage.slot("showing-own-log", false, shows_notice: false)

// Call it just before the log is read or drawn, neither of which lets this go on until it's done.
action note_work() {
  restart if running

  @is_underway.set(true)
  await next_draw()
  _ = await race(() => await sleep(time_to_draw), () => await Window.wait_for(["pagehide"]))
  @is_underway.set(false)
}

// Work that seemed to have been cut short may only have been going on in another tab.
task open_when_finished {
  run while @trouble == :cut_short and not @is_underway.value

  open_kept()
}

fn show(take log: LoadedLog?, name: Str, problem: Trouble?) {
  if log is not none { note_work() }
  @loaded = log
  @file_name = name
  @trouble = problem
  @edition += 1
}

// The made-up month takes the place of a log that can't be drawn.
pub fn set_aside() { show(none, "", Trouble.not_shown) }

// If the files are refused, nothing changes.
pub fn load(log: File, pages: File) {
  files = LogFiles {
    name: Files.name(log),
    log: await text_of(log, "The log"),
    pages: await text_of(pages, "The pages file"),
  }

  await sleep(time_to_draw)
  read = read_log(files.log, files.pages)
  saved = Files.from_bytes(storage_key, "application/json", json.encode(files))
  is_kept = await keep(saved)

  // The log that this one replaces mustn't come back in its place.
  if not is_kept { _ = await keep(none) }
  show(read, files.name, if is_kept { none } else { Trouble.not_kept })
  selection.clear()
}

fn keep(file: File?) -> Bool {
  // Another tab's log may be half opened, and is about to be out of date.
  open_kept.stop()
  await Storage.set_file(storage_key, file)
}

fn text_of(file: File, called: Str) -> Text {
  if await Files.read_text(file) is some(text) { return text }

  // A browser won't read a file that's been mended since it was chosen.
  if await Files.read_bytes(file) is none {
    fail Refusal { reason: "{called} couldn't be read. If you've changed it, choose it again." }
  }

  fail Refusal { reason: "{called} couldn't be read as UTF-8 text. Save it as “CSV UTF-8”." }
}

pub action forget() {
  skip if running

  is_erased = await keep(none)
  is_still_kept = match await Storage.get_file(storage_key) {
    :found(_) => true
    :missing => false
    :failed(_) => not is_erased and @trouble != :not_kept
  }

  show(none, "", if is_still_kept { Trouble.not_erased } else { none })
  selection.clear()
}

task open_at_start { open_kept() }

live other_tabs = storage.watch(storage_key, on.outside_change: open_kept())

pub action open_kept() {
  restart if running

  match await Storage.get_file(storage_key) {
    :found(_) if @is_opening and @is_underway.value => show(none, "", Trouble.cut_short)
    :found(file) => await open(file) catch _ { show(none, "", Trouble.not_opened) }
    :missing => if @trouble != :not_kept { show(none, "", none) }
    :failed(_) => if @loaded is none { @trouble = Trouble.no_storage }
  }

  @is_opening = false
}

fn open(file: File) {
  saved = await text_of(file, "The log")
  await sleep(time_to_draw)
  note_work()
  files = json.decode_saved<LogFiles>(saved)
  show(await tasks.isolated(() => read_log(files.log, files.pages)), files.name, none)
}
