// The log that the reader has loaded, if any. The browser keeps its two files just as they were
// given, and all else is worked out from them again at each visit.
import json { Json }
import storage
import tasks
import widgets/toasts
import ./loading/loaded_log { LoadedLog, read_log }
import ./loading/sheet { Refusal }
import ./selection

// Both are saved as one file, so that a log can never be kept with another's pages.
data LogFiles { name: Text, log: Text, pages: Text }
LogFiles is Json { is_saved = true }

// Browsers already have logs under this key, so it has to stay.
const storage_key = "own-log"

// A large log holds up the page, which should first have shown that it's working.
pub const time_to_draw = 100ms

pub type State =
  // The browser hasn't yet said whether it has a log, or that's still being read.
  | opening
  | no_log
  // A log that the browser couldn't keep is only in this tab.
  | shown(log: LoadedLog, file_name: Text, is_kept: Bool)
  // The browser may have a log, but the made-up month takes its place.
  | set_aside(Reason)

// A log is set aside for these reasons, and no others.
pub table Reason | can_try_again: Bool | message: Str {
  // Reading its files failed or panicked.
  not_opened     | false               | "The log that this browser kept couldn't be opened. Load it again, or forget it."
  // Drawing it panicked.
  not_shown      | true                | "Your log couldn't be shown, so it's been set aside. Try again, or forget it."
  // The page began with `is_underway` still true, so the log may have frozen or killed a tab.
  cut_short      | true                | "Your log couldn't be shown last time, so it's been set aside. Try again, or forget it."
  // The reader asked to forget it, and it may still be there.
  not_erased     | false               | "This browser couldn't erase your log, so it may be back after a reload."
  // The browser wouldn't say whether it has one.
  no_storage     | false               | "This browser wouldn't open its storage, so any log that it kept isn't shown."
}

pub var state = State.opening

pub live loaded = if @state is :shown(log, _, _) { some(log) } else { none }

pub live warning: Str? = match @state {
  :shown(_, _, false) => "This browser couldn't keep your log, so it will be gone after a reload."
  :set_aside(reason) => reason.message
  else => none
}

// It goes up whenever the log changes, so that views can start afresh.
pub var edition = 0

fn show(take next: State) {
  if next is :shown(..) { note_work() }
  @state = next
  @edition += 1
}

// If the files are refused, nothing changes.
pub fn load(log: File, pages: File) {
  files = LogFiles {
    name: Files.name(log),
    log: await text_of(log, "The log"),
    pages: await text_of(pages, "The pages file"),
  }

  await sleep(time_to_draw)
  read = read_log(files.log, files.pages)
  saved = Files.from_bytes(storage_key, "application/json", json.encode(files))
  is_kept = await keep(saved)

  // The log that this one replaces mustn't come back in its place.
  if not is_kept { _ = await keep(none) }
  show(:shown(read, files.name, is_kept))
  selection.clear()
}

fn text_of(file: File, called: Str) -> Text {
  if await Files.read_text(file) is some(text) { return text }

  // A browser won't read a file that's been mended since it was chosen.
  if await Files.read_bytes(file) is none {
    fail Refusal { reason: "{called} couldn't be read. If you've changed it, choose it again." }
  }

  fail Refusal { reason: "{called} couldn't be read as UTF-8 text. Save it as “CSV UTF-8”." }
}

fn keep(file: File?) -> Bool {
  // Another tab's log may be half opened, and is about to be out of date.
  open_kept.stop()
  await Storage.set_file(storage_key, file)
}

// Where the reader's log is, as far as this tab can tell.
type Whereabouts = in_storage(File) | only_in_this_tab | nowhere | unknown

fn find_log() -> Whereabouts {
  match await Storage.get_file(storage_key) {
    :found(file) => :in_storage(file)
    _ if @state is :shown(_, _, false) => :only_in_this_tab
    :missing => :nowhere
    :failed(_) => :unknown
  }
}

pub action forget() {
  skip if running

  is_erased = await keep(none)
  place = await find_log()
  may_remain = place is :in_storage(_) or (place is :unknown and not is_erased)
  show(if may_remain { :set_aside(:not_erased) } else { :no_log })
  selection.clear()
}

task open_at_start { open_kept() }

live other_tabs = storage.watch(storage_key, on.outside_change: open_kept())

pub action open_kept() {
  restart if running

  match await find_log() {
    :in_storage(_) if @state is :opening and @is_underway.value => show(:set_aside(:cut_short))
    :in_storage(file) => await open(file) catch _ { show(:set_aside(:not_opened)) }
    :only_in_this_tab => {}
    :nowhere => show(:no_log)
    :unknown => if @loaded is none { @state = :set_aside(:no_storage) }
  }
}

fn open(file: File) {
  saved = await text_of(file, "The log")
  await sleep(time_to_draw)
  note_work()
  files = json.decode_saved<LogFiles>(saved)
  log = await tasks.isolated(() => read_log(files.log, files.pages))
  show(:shown(log, files.name, true))
}

// Call it when a view panics. Several may do so on one log, which is only set aside once.
pub fn report_failed_drawing() {
  match @state {
    :shown(..) => show(:set_aside(:not_shown))
    :set_aside(:not_shown) => {}
    else => toasts.show("Something went wrong.", kind: :error)
  }
}

// A tab that's frozen or killed can't say so. So this is true while any tab is working on the log,
// and it stays true if that work never ends.
live is_underway = storage.slot("showing-own-log", false, shows_notice: false)

// Call it just before the log is read or drawn, neither of which lets this go on until it's done.
action note_work() {
  restart if running

  @is_underway.set(true)
  await next_draw()

  // The browser has still to lay out what was drawn, which the sleep allows for. But the sleep
  // never ends if the reader reloads or leaves first, and the next visit would take that for a
  // freeze. A tab that hears "pagehide" isn't frozen, so that ends the wait too.
  _ = await race(() => await sleep(time_to_draw), () => await Window.wait_for(["pagehide"]))
  @is_underway.set(false)
}

// Work that seemed to have been cut short may only have been going on in another tab.
task open_when_finished {
  run while @state is :set_aside(:cut_short) and not @is_underway.value

  open_kept()
}
