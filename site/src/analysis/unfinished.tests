import ./helpers { learn }

test "a whole word is unfinished if nearly everyone goes on to the same phrase" {
  expect not learn([("api key", 15), ("api", 3)]).read("api").is_finished()
  expect learn([("api key", 14), ("api", 3)]).read("api").is_finished()
  expect not learn([("environment", 15), ("env", 3)], vocabulary: ["env"]).read("env").is_finished()
}

test "those who slip count towards the phrase that makes another an opening" {
  expect not learn([("api key", 14), ("aip key", 1), ("api", 3)]).read("api").is_finished()
}

// Three visitors search for `text`, and 50 for `popular`.
fn is_excused(text: Str, popular: Str) -> Bool {
  vocabulary: List<Text> = ["log", "logs", "c", "api", "environment", "setup"]

  // A slip is only a slip beside a commoner spelling.
  usual = [("staging environment", 100), ("logs", if text == "lgos" { 6 } else { 0 })]
  not learn([(text, 3), (popular, 50)] + usual, vocabulary: vocabulary).read(text).is_finished()
}

test is_excused {
  "API", "api key"                      => true
  "api?", "api key"                     => true
  "how to log", "login"                 => true
  "log", "how to login"                 => true
  "enviroment", "environment variables" => true
  "environment", "enviroment variables" => true
  "api for", "api for go"               => true
  "logs", "logs filter"                 => true
  "api for", "api key"                  => false
  "apis", "api key"                     => false
  "logs", "log filter"                  => false
  "lgos", "login"                       => false
  "log?", "login"                       => false
  "c++", "cache"                        => false
}

test "the last word of a common phrase isn't an opening" {
  expect learn([("api key", 15), ("key", 1)]).read("key").is_finished()
}
