// Loads a log through the page, as a reader does.
import test_tabs { BrowserTab, css, wait }
import ./loading/helpers { five_pages }
import ./small_log { open_with }

pub fn choose_files(tab: BrowserTab, log: [u8], pages: Str = five_pages, name: Str = "log.csv") {
  tab.add_file(name, "text/csv", log)
  tab.add_file("pages.csv", "text/csv", pages)
  tab.click("Load my log")
  tab.type(css("#log-file input"), name)
  tab.type(css("#pages-file input"), "pages.csv")
}

// It leaves the dialog open if the files are refused.
pub fn load(tab: BrowserTab, log: [u8], pages: Str = five_pages, name: Str = "log.csv") {
  choose_files(tab, log, pages: pages, name: name)
  tab.click("Load")
  wait(1s)
}

pub fn open_loaded(log: Str, pages: Str = five_pages) -> BrowserTab {
  tab = open_with([])
  load(tab, log, pages: pages)
  tab
}

pub fn figures(tab: BrowserTab) -> List<Text> { tab.texts(css(".figure b")) }
