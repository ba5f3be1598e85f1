// Finds the few texts that are like another among thousands, without looking at them all.
import unicode

// `sorted` is in ascending order.
pub fn starting_with(start: Str, sorted: [Text]) -> [Text] {
  rest = sorted[sorted.partition_point(text => text < start)..]
  rest[..rest.partition_point(text => text.starts_with(start))]
}

// Only the start of a text is filed, so that a pasted page takes no more room than a phrase.
const chars_filed = 40

// Two texts that are one slip apart are the same once each has lost at most one letter. So each
// text is filed under every way to lose one.
pub type Neighbors { numbers: Map<Text, List<Int>> }

pub fn Neighbors.new() -> Neighbors { Neighbors { numbers: Map() } }

pub fn Neighbors.add(edit self, text: Str, number: Int) {
  for key in keys_of(text) { @numbers.get_or_insert(key, []).push(number) }
}

// The numbers of all the texts that are one slip from this one, and perhaps of others, in order.
pub fn Neighbors.of(self, text: Str) -> List<Int> {
  var found = List<Int>()
  for key in keys_of(text) {
    if @numbers.get(key) is some(numbers) { found.extend(numbers) }
  }

  found.sort()
  found.dedup()
  found
}

fn keys_of(text: Str) -> List<Text> {
  var edges = List<Int>()
  for (at, _) in unicode.char_indices(text) {
    edges.push(at)
    if edges.size > chars_filed + 1 { break }
  }

  if edges.size <= chars_filed + 1 { edges.push(text.size) }
  count = edges.size - 1
  var keys: List<Text> = [text[..edges[min(count, chars_filed)]]]
  for i in 0..count {
    keys.push(text[..edges[i]] + text[edges[i + 1]..edges[count]])
  }

  keys
}
