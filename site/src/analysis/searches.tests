import ./helpers { returns, search, stays }

test "a click is a success unless the visitor comes straight back" {
  expect search(0, "logs").settled_on(Settings {}) is none
  expect search(0, "logs", clicks: returns(:logs, 9999ms)).settled_on(Settings {}) is none
  expect search(0, "logs", clicks: returns(:logs, 10s)).settled_on(Settings {}) == Doc("logs")
  expect search(0, "logs", clicks: stays(:logs)).settled_on(Settings {}) == Doc("logs")
}

test "a quick look at another page doesn't undo a success" {
  clicks = returns(:cache_api, 2s) + returns(:remote_cache, 1m) + returns(:ci, 2s)
  expect search(0, "cache", clicks: clicks).settled_on(Settings {}) == Doc("remote_cache")
}

test "time on a page isn't part of the pause" {
  first = search(0, "cache", clicks: returns(:cache_api, 3s) + returns(:ci, 4s))
  expect first.pause_before(search(20, "purge")) == 13s
}

test "ranks count from 1" {
  expect search(0, "cache").rank_of("remote_cache") == 2
  expect search(0, "cache").rank_of("logs") is none
}
