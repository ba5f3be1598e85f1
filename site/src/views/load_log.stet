// Loads the reader's log, and says how much of it was used.
import icons { Icon }
import uploads
import widgets/dialog
import ../dashboard
import ../loading/example { log_file, pages_file }
import ../loading/loaded_log { LoadedLog }
import ../my_log
import ../sample/month { made_up_log }
import ../sample/wherry { wherry_docs }

const bad_rows_shown = 10

pub view LoadButtons() {
  var is_open = false

  if my_log.state is :shown(..) | :set_aside(_) {
    <button on.click={my_log.forget()}><Icon name={icons.trash_2}/>"Forget my log"</button>
  }
  if my_log.state is :set_aside(reason) and reason.can_try_again {
    <button on.click={my_log.open_kept()}>"Try again"</button>
  }
  <button on.click={@is_open = true}><Icon name={icons.folder_open}/>"Load my log"</button>
  if @is_open { <LoadDialog on.close={@is_open = false}/> }
}

view LoadDialog(on.close) {
  var log: File? = none
  var pages: File? = none
  var refusal: Text? = none

  action load() {
    skip if running

    (some(log_file), some(pages_file)) = (@log, @pages) else return
    @refusal = none
    await my_log.load(log_file, pages_file) catch e {
      @refusal = e.reason
      return
    }

    await on.close()
  }

  <dialog.Dialog
    class="load-log"
    aria-label="Load your own search log"
    on.close={if not load.running { on.close() }}
  >
    <h2>"Load your own search log"</h2>
    <p class="muted">
      "It takes two UTF-8 CSV files with headers, as a spreadsheet saves them. Columns come in any "
      "order, and extra columns and blank lines are ignored. Nothing leaves this browser."
    </p>
    <div class="files">
      <section id="log-file">
        <Chooser label="Choose the log" file={edit @log}/>
        <LogFormat/>
      </section>
      <section id="pages-file">
        <Chooser label="Choose the pages file" file={edit @pages}/>
        <PagesFormat/>
      </section>
    </div>
    <div class="ending">
      if @refusal is some(reason) {
        <p class="alert danger" role="alert">"{reason} Nothing was changed."</p>
      }
      <p role="status">
        if load.running { <span class="spinner"></span>" Reading your log…" }
      </p>
      <footer>
        <button class="ghost" on.click={download_example()}>
          <Icon name={icons.download}/>"Download an example"
        </button>
        <button disabled={load.running} on.click={on.close()}>"Cancel"</button>
        <button
          class="primary"
          disabled={@log is none or @pages is none or load.running}
          on.click={load()}
        >
          "Load"
        </button>
      </footer>
    </div>
  </dialog.Dialog>
}

view Chooser(label: Str, edit file: File?) {
  var name = "No file yet"

  fn choose(files: [File]) {
    chosen = files.first() else return
    @file = chosen
    @name = Files.name(chosen)
  }

  <uploads.DropZone class="chooser" on.files={choose(value)}>
    <uploads.FileButton accept=".csv,text/csv" multiple={false} on.files={choose(value)}>
      {label}
    </uploads.FileButton>
    <span class="chosen" aria-live="polite">{@name}</span>
  </uploads.DropZone>
}

view LogFormat() {
  <dl>
    <dt>"visitor"</dt><dd>"Any text."</dd>
    <dt>"time"</dt>
    <dd>
      "Like "<time>"2027-01-04T09:00:00Z"</time>" or "<time>"2027-01-04T10:00:00.25+01:00"</time>
    </dd>
    <dt>"event"</dt>
    <dd>
      <code>"search"</code>", "<code>"click"</code>" or "<code>"back"</code>
      ", which is a return to the results."
    </dd>
    <dt>"query"</dt><dd>"What a search was for. It may be blank."</dd>
    <dt>"results"</dt>
    <dd>"A search's addresses, separated by spaces, best first. It may be blank."</dd>
    <dt>"page"</dt><dd>"The address that a click opened."</dd>
    <dt>"version"</dt><dd>"Optional. The version that was searched."</dd>
  </dl>
  <p>
    "Rows count in order of time. A click belongs to its visitor's latest search, and the stay "
    "lasts until their next row. One bad row leaves out all of that visitor's."
  </p>
}

view PagesFormat() {
  <dl>
    <dt>"page"</dt><dd>"Its address, listed only once."</dd>
    <dt>"title"</dt><dd>"Two pages may share one."</dd>
    <dt>"text"</dt><dd>"Optional. The words on the page."</dd>
    <dt>"versions"</dt><dd>"Optional. Separated by spaces, or blank for all."</dd>
  </dl>
  <p>"A page that only the log names is shown by its address, and is in every version."</p>
  <p>"Have your spreadsheet treat versions as text, or it will save 2.10 as 2.1."</p>
}

fn download_example() {
  log = log_file(made_up_log(dashboard.source.month))
  Files.download(Files.from_bytes("example-log.csv", "text/csv", log))
  Files.download(Files.from_bytes("example-pages.csv", "text/csv", pages_file(wherry_docs)))
}

pub view LoadSummary() {
  if my_log.warning is some(warning) {
    <p class="alert warning" role="alert">{warning}</p>
  }
  if my_log.loaded is some(log) {
    <div id="rows-used">
      <p role="status">{rows_used(log)}</p>
      if not log.bad.is_empty() {
        <ul>
          for row in log.bad.first_items(bad_rows_shown) key row.line {
            <li>"Line {row.line} {row.reason}."</li>
          }
        </ul>
        <p>
          if log.bad.size > bad_rows_shown {
            "Those are the first {bad_rows_shown} of {log.bad.size.with_commas()} bad rows. "
          }
          "Half a visit would mislead, so a bad row leaves out all of its visitor's."
        </p>
      }
    </div>
  }
}

fn rows_used(log: LoadedLog) -> Text {
  "{log.used.with_noun("row was", "rows were")} used, and {log.left_out.with_commas()} left out."
}
