// Makes up four weeks of searches, by having pretend visitors use the site's real search.
import random { Rng }
import ../analysis/searches { Search }
import ./wherry { WherryDoc, WherryVersion }
import ./engine
import ./needs { Need }
import ./site_search { SiteClick, SiteSearch, as_log }

pub const days = 28
pub const regulars = 900
const visit_count = 1000

// This is Monday, November 2, 2026.
const first_day = Moment.from_seconds(1_793_577_600)

pub fn made_up_log(seed: Int) -> List<Search> {
  var log = List<SiteSearch>()
  slot = 24h * days / visit_count
  for number in 0..visit_count {
    var rng = random.stream(seed, number)
    visitor = rng.between(1, regulars)
    version = pick(edit rng, WherryVersion.all, [2.0, 3.0, 5.0])
    now = first_day + slot * number + seconds_between(edit rng, 0, 600)
    var visit = Visit { rng, visitor, version, now }
    visit.play()
    log.append(take visit.log)
  }

  as_log(log)
}

type Visit {
  rng: Rng,
  visitor: Int,
  version: WherryVersion,
  now: Moment,
  log: List<SiteSearch> = [],
}

fn Visit.play(edit self) {
  loop {
    need = pick(edit @rng, Need.all, Need.all.map(need => need.share))
    is_last = @rng.chance(0.85)
    @look_for(need, is_last)
    if is_last { return }
    @wait(15, 400)
  }
}

fn Visit.look_for(edit self, need: Need, is_last: Bool) {
  if @rng.chance(0.02) {
    @search(need.phrases[0].first_bytes(3))
    return
  }

  var at = if @rng.chance(0.7) { 0 } else { @rng.below(need.phrases.size) }
  while need.phrases.get(at) is some(phrase) {
    @type_out(phrase)
    if @read_results(need, is_last) or @rng.chance(0.3) { return }
    next = if at + 2 < need.phrases.size and @rng.chance(0.4) { at + 2 } else { at + 1 }
    if next < need.phrases.size { @wait(6, 25) }
    at = next
  }
}

// The box searches whenever the typing pauses. A slip finds nothing, and is usually mended.
fn Visit.type_out(edit self, phrase: Str) {
  has_slip = phrase.size > 5 and @rng.chance(0.08)
  text = if has_slip { with_slip(edit @rng, phrase) } else { dressed_up(edit @rng, phrase) }
  var size = @rng.between(2, 9)
  while size < text.size {
    @search(text.first_bytes(size))
    @now += 1ms * @rng.between(400, 2500)
    size += @rng.between(3, 12)
  }

  @search(text)
  if has_slip and @rng.chance(0.8) {
    @wait(3, 8)
    @search(phrase)
  }
}

// Returns true if the visitor found what they came for.
fn Visit.read_results(edit self, need: Need, is_last: Bool) -> Bool {
  results = copy @log[@log.size - 1].results
  if results.first() is some(top) and not need.docs.has(top) and @rng.chance(0.55) {
    @open(top, seconds_between(edit @rng, 2, 9))
  }

  place = results.find_where(doc => need.docs.has(doc)) else return false
  if not @rng.chance(if place < 3 { 0.97 } else { 0.3 }) { return false }
  reading_time = seconds_between(edit @rng, 20, 240)
  @open(results[place], if is_last { none } else { reading_time })
  true
}

fn Visit.search(edit self, text: Str) {
  results = engine.results_for(text, @version)
  @log.push(SiteSearch { visitor: @visitor, at: @now, version: @version, text, results })
}

fn Visit.open(edit self, doc: WherryDoc, back_after: Duration?) {
  @log[@log.size - 1].clicks.push(SiteClick { doc, back_after })
  @now += back_after else 0s
}

fn Visit.wait(edit self, least: Int, most: Int) { @now += seconds_between(edit @rng, least, most) }

fn seconds_between(edit rng: Rng, least: Int, most: Int) -> Duration {
  1s * rng.between(least, most)
}

fn pick<T: Copy>(edit rng: Rng, choices: [T], shares: [F64]) -> T {
  choices[rng.weighted(shares) else panic("the shares are positive")]
}

// Drops a letter, doubles it or swaps it with the next, somewhere in the longest word.
fn with_slip(edit rng: Rng, phrase: Str) -> Text {
  word = phrase.words().list().max_by(word => word.size) else panic("a phrase has a word")
  at = rng.between(1, word.size - 2)
  (before, letter, next, after) =
    (word[..at], word[at..at + 1], word[at + 1..at + 2], word[at + 2..])
  slip = match rng.below(3) {
    0 => "{next}"
    1 => "{letter}{letter}{next}"
    else => "{next}{letter}"
  }

  phrase.replace(word, "{before}{slip}{after}")
}

fn dressed_up(edit rng: Rng, phrase: Str) -> Text {
  match rng.below(16) {
    0 => "{phrase[..1].upper_ascii()}{phrase[1..]}"
    1 if phrase.has(' ') => phrase.replace(" ", "-")
    2 => "{phrase}?"
    else => phrase
  }
}
