// The log, and all that's worked out from it.
import json { Json }
import storage
import ./analysis/attempts { attempts_in }
import ./analysis/docs { Version }
import ./analysis/settings { Settings }
import ./findings/report { Evidence, report_on }
import ./sample/wherry { WherryVersion, wherry_docs }
import ./my_log
import ./sample/month { made_up_log }
import ./sample/own_visit { add_as_new_visitor }
import ./sample/site_search { SiteSearch, as_log }
import ./selection

// Which made-up month the log has, if any.
pub data Source { month: Int = 1, has_month: Bool = true }
Source is Json

live saved_settings = storage.slot("settings", Settings {})
live saved_source = storage.slot("source", Source {})
live saved_searches = storage.slot("own-searches", List<SiteSearch>())

pub live settings = @saved_settings.value
pub live source = @saved_source.value
pub live own_searches = @saved_searches.value

live month = if @source.has_month { made_up_log(@source.month) } else { [] }
pub live sample_log = @month + as_log(@own_searches)

// A loaded log takes the place of all that's about Wherry.
pub live has_loaded_log = my_log.loaded is not none
pub live docs = if my_log.loaded is some(log) { log.docs } else { wherry_docs }

// How many visitors a finding needs has no bearing on the attempts, which are slow to work out.
live timings = Settings { ..@settings, several: Settings {}.several }

// A loaded log follows the thresholds a moment late, so that the page can first say it's working.
var log_timings = @timings
pub live is_rereading = @has_loaded_log and @log_timings != @timings

task follow_timings {
  restart on @timings

  if @has_loaded_log { await sleep(my_log.time_to_draw) }
  @log_timings = @timings
}

pub live attempts = if my_log.loaded is some(log) {
  attempts_in(log.searches, log.docs, @log_timings)
} else {
  attempts_in(@sample_log, wherry_docs, @timings)
}

// The versions that can be picked. There's no choice to make if only one was searched.
pub live versions: List<Version> = match my_log.loaded {
  some(log) => if log.versions.size > 1 { log.versions } else { [] }
  none => WherryVersion.all.map(it => it.version())
}

live days = selection.filter.days
pub live in_range = @attempts.filter(attempt => @days.counts(attempt))
pub live shown = @attempts.filter(attempt => selection.filter.shows(attempt))

live evidence = Evidence(@attempts, @docs)
live version = selection.filter.version
pub live report = report_on(@evidence, @version, @settings, days: @days)

pub fn visitor_name(visitor: Int) -> Text {
  if my_log.loaded is some(log) { log.visitors[visitor] } else { "{visitor}" }
}

pub fn set_settings(settings: Settings) { @saved_settings.set(settings) }

pub fn set_has_month(has_month: Bool) { @saved_source.change(it => it.has_month = has_month) }

pub fn make_up_another_month() {
  @saved_source.change(it => it = Source { month: it.month + 1, has_month: true })
}

pub fn add_visit(searches: List<SiteSearch>) {
  @saved_searches.change(log => add_as_new_visitor(edit log, searches))
}

pub fn forget_own_visits() { @saved_searches.set([]) }
