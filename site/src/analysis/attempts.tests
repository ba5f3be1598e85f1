import ../sample/wherry { wherry_docs }
import ./helpers { returns, search, stays }

fn summary(log: [Search]) -> List<Text> {
  attempts_in(log, wherry_docs, Settings {})
    .map(it => "{it.phrases.join(" > ")}: {it.outcome.name}")
}

test "an empty log has no attempts" { expect summary([]).is_empty() }

test "a short pause joins any two searches" {
  expect summary([search(0, "cron"), search(30, "schedule")]) == ["cron > schedule: nothing"]
  expect summary([search(0, "cron"), search(31, "schedule")]).size == 2
}

test "a long pause joins only searches that share a keyword" {
  expect summary([search(0, "undo deploy"), search(300, "revert deploys")]).size == 1
  expect summary([search(0, "undo deploy"), search(301, "revert deploy")]).size == 2
  expect summary([search(0, "how to undo"), search(60, "how to cron")]).size == 2
}

test "the end of a contraction isn't a word to share" {
  expect summary([search(0, "can't deploy"), search(100, "login doesn't load")])
    == ["cant deploy: nothing", "login doesnt load: nothing"]
}

test "the shared word may come at the end of the typing" {
  log = [search(0, "undo deploy"), search(299, "rev"), search(302, "revert deploy")]
  expect summary(log) == ["undo deploy > revert deploy: nothing"]
}

test "thinking over an empty box neither splits an attempt nor joins two" {
  expect summary([search(0, "undo deploy"), search(40, ""), search(47, "revert deploy")])
    == ["undo deploy > revert deploy: nothing"]
  expect summary([search(0, "terraform"), search(25, ""), search(50, "install")])
    == ["terraform: nothing", "install: nothing"]
}

test "a success ends an attempt, and so does a change of version" {
  log = [search(0, "logs", clicks: returns(:logs, 1m)), search(62, "logs filter")]
  expect summary(log) == ["logs: first_try", "logs filter: nothing"]
  expect summary([search(0, "hooks"), search(9, "hooks", version: :v2_8)]).size == 2
}

test "visitors who search at the same time stay apart, in a log that's out of order" {
  log = [
    search(12, "schedule", clicks: stays(:schedules)),
    search(9, "tls", visitor: 2),
    search(0, "cron"),
    search(0, "https", visitor: 2),
  ]
  expect summary(log) == ["cron > schedule: reworded", "https > tls: nothing"]
}

test "half-typed searches are neither failures nor rewordings" {
  typing = [search(0, "r"), search(1, "roll"), search(21, "rollba")]
  expect summary(typing + [search(22, "rollback")]) == ["rollback: nothing"]
  expect summary(typing + [search(22, "rollback", clicks: stays(:rollback))])
    == ["rollback: first_try"]
}

test "half a word that's never finished isn't a failure, unless a phrase failed too" {
  expect summary([search(0, "enviro")]) == [": unfinished"]
  expect summary([search(0, "cron"), search(9, "sched")]) == ["cron: nothing"]
  expect summary([search(0, "enviro"), search(900, "logs")]) == [": unfinished", "logs: nothing"]
}

test "half a word is no failure if its visitor had the whole one before or after" {
  expect summary([search(0, "kubernetes"), search(60, "kube")]) == ["kubernetes: nothing"]
  switched = [search(3, "kube", version: :v2_8), search(6, "kubernetes", version: :v2_8)]
  expect summary([search(0, "kube")] + switched) == [": unfinished", "kubernetes: nothing"]
}

test "half a word in the middle of a phrase isn't a rewording" {
  log = [search(0, "undo deploy"), search(10, "rev deploy"), search(13, "revert deploy")]
  expect summary(log) == ["undo deploy > revert deploy: nothing"]
}

test "half a word that finds its page counts as the whole word" {
  expect summary([search(0, "enviro", clicks: stays(:variables))]) == ["environment: first_try"]
}

test "mending a slip isn't a rewording" {
  log = [search(0, "rolback"), search(8, "rollback", clicks: stays(:rollback))]
  expect summary(log) == ["rollback: first_try"]
}

test "going back to an earlier phrase is a rewording" {
  log = [search(0, "cron"), search(9, "timer"), search(18, "cron")]
  expect summary(log) == ["cron > timer > cron: nothing"]
}

test "an attempt begins with its first keystroke" {
  log = [search(5, "cr"), search(6, "cron"), search(20, "timer")]
  expect attempts_in(log, wherry_docs, Settings {}).map(it => it.began_at()) == [log[0].at]
  expect attempts_in([search(-900, "")] + log, wherry_docs, Settings {}).map(it => it.began_at())
    == [log[0].at]
}

test "an immediate return is a failure, until the threshold is lowered" {
  log = [search(0, "cache", clicks: returns(:cache_api, 6s))]
  expect summary(log) == ["cache: bounced"]
  expect attempts_in(log, wherry_docs, Settings { quick_return_seconds: 6 })[0].outcome
    == :first_try
}

test "typing a phrase letter by letter changes nothing" (slowly: List<Bool>) {
  phrases: List<Str> = ["undo deploy", "cron", "timeout", "how to roll back"]
  var pasted = List<Search>(), typed = List<Search>()
  for i, is_slow in slowly {
    (text, at) = (phrases[i % phrases.size], 1000 * i)
    gap = if is_slow { 4 } else { 1 }
    for size in 1..=text.size { typed.push(search(at + gap * size, text.first_bytes(size))) }
    pasted.push(search(at, text))
  }

  expect summary(typed) == summary(pasted)
}

test "however slowly a phrase is erased, no half word is left as a phrase" (slowly: List<Bool>) {
  (erased, meant) = ("wipe artifacts", "purge cache")
  var log = [search(0, erased)].list(), second = 10
  for size in reverse 0..erased.size {
    log.push(search(second, erased.first_bytes(size)))
    second += if slowly.get(size) == true { 4 } else { 1 }
  }

  log.push(search(second, meant, clicks: stays(:fresh_builds)))
  for phrase in attempts_in(log, wherry_docs, Settings {}).flat_map(it => it.phrases) {
    expect phrase is "wipe artifacts" | "wipe" | "purge cache"
  }
}

type Place = Int where 0 <= it < 3

test "typing any one word of a phrase in place leaves just that phrase" (
  place: Place,
  slowly: List<Bool>,
) {
  words: List<Text> = ["revert", "broken", "upgrade"]
  var log = List<Search>(), second = 0
  for size in 1..=words[place].size {
    typed = words[..place] + ["{words[place].first_bytes(size)}"] + words[place + 1..]
    log.push(search(second, typed.join(" ")))
    second += if slowly.get(size) == true { 40 } else { 1 }
  }

  expect summary(log) == ["revert broken upgrade: nothing"]
}

type Think = Int where 2 <= it <= 400
type Idle = Int where 0 <= it <= 400

test "when the box was emptied makes no difference to what's joined" (think: Think, idle: Idle) {
  (first, next) = (search(0, "undo deploy"), search(think + idle, each("revert deploy", "cron")))
  erasing = [search(think, "undo dep"), search(think, "un"), search(think, each("", " "))]
  expect summary([first] + erasing + [next]) == summary([first, next])
}

test "the only words in the docs that are corrected are plurals whose singular is there too" {
  words = wherry_docs.vocabulary
  log = List.filled_by(words.size, i => search(0, words[i], visitor: i))
  corrected = attempts_in(log, wherry_docs, Settings {})
    .filter(it => it.phrases.any(phrase => phrase != it.last_step().search().text))
    .map(it => "{it.last_step().search().text} > {it.phrases[0]}")
  expect corrected.sorted() == [
    "apps > app",
    "certificates > certificate",
    "codes > code",
    "domains > domain",
    "errors > error",
    "previews > preview",
  ]
}
