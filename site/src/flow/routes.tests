import ../sample/wherry { wherry_docs }
import ../analysis/attempts { attempts_in }
import ../analysis/helpers { stays, visits }
import ../analysis/searches { Search }
import ../analysis/settings { Settings }

fn routes(log: [Search], least: Int = 1, focus: Text? = none) -> List<Text> {
  attempts = attempts_in(log, wherry_docs, Settings {})
  routes_of(attempts, least, focus, busiest_pages(attempts, wherry_docs))
    .map((route, count) => "{route.stops.map(stop => stop.label(wherry_docs)).join("|")} {count}")
}

test "attempts that went the same way share a route" {
  log = visits([1, 2], ["cron", "schedule"], clicks: stays(:schedules))
    + visits([3], ["cron"])
    + visits([4], ["sched"])
  expect routes(log) == [
    "cron|schedule||Scheduled jobs 2",
    "cron|||Opened nothing 1",
    "Half a phrase|||Stopped typing 1",
  ]
}

test "a long attempt shows its first two phrases and its last" {
  expect routes(visits([1], ["ssl", "https", "padlock", "tls"]))
    == ["ssl|https|tls|Opened nothing 1"]
}

test "rare phrases are lumped together, apart from the one in focus" {
  log = visits([1, 2], ["cron"]) + visits([3], ["ssl"]) + visits([4], ["wsl"])
  expect routes(log, least: 2) == ["cron|||Opened nothing 2", "Other phrases|||Opened nothing 2"]
  expect routes(log, least: 2, focus: "wsl").last() == "wsl|||Opened nothing 1"
}

test "if most attempts would be lumped together, the fifteen commonest phrases are named" {
  var log = visits([1, 2], ["zap99"])
  for number in 10..30 { log.append(visits([number], ["zap{number}"])) }
  expect routes(log, least: 3)
    == ["zap99|||Opened nothing 2"]
      + List.filled_by(14, i => "zap{10 + i}|||Opened nothing 1")
      + ["Other phrases|||Opened nothing 6"]
}
