// Finds the few texts that are like another among thousands, without looking at them all.

// `sorted` is in ascending order.
pub fn starting_with(start: Str, sorted: [Text]) -> [Text] {
  rest = sorted[sorted.partition_point(text => text < start)..]
  rest[..rest.partition_point(text => text.starts_with(start))]
}

const hash_base: u32 = 16_777_619

// Two texts that are one slip apart are the same once each has lost at most one letter. So each
// text is filed under every way to lose one.
pub type Neighbors { numbers: Map<u32, List<Int>> }

pub fn Neighbors.new() -> Neighbors { Neighbors { numbers: Map() } }

pub fn Neighbors.add(edit self, text: Str, number: Int) {
  for key in keys_of(text) { @numbers.get_or_insert(key, []).push(number) }
}

// The numbers of all the texts that are one slip from this one, and perhaps of others, in order.
pub fn Neighbors.of(self, text: Str) -> List<Int> {
  var found = List<Int>()
  for key in keys_of(text) {
    if @numbers.get(key) is some(numbers) { found.extend(numbers) }
  }

  found.sort()
  found.dedup()
  found
}

// A hash of the text, and one of the text without each letter.
fn keys_of(text: Str) -> List<u32> {
  // `starts[i]` is the hash of the first i letters.
  letters = text.char_list()
  var starts: List<u32> = [0]
  for i, letter in letters { starts.push(starts[i] *% hash_base +% u32(letter)) }

  var keys: List<u32> = [starts[letters.size]], end: u32 = 0, scale: u32 = 1
  for i in reverse 0..letters.size {
    keys.push(starts[i] *% scale +% end)
    end +%= u32(letters[i]) *% scale
    scale *%= hash_base
  }

  keys
}
