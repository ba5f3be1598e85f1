// Cuts a list into runs of neighbors. Keystrokes are gathered into phrases this way, and phrases
// into attempts.

pub fn runs_of<T: Copy + Equal>(items: [T], continues: pure fn(T, T) -> Bool) -> List<List<T>> {
  // Nothing is lost, repeated or reordered.
  claim result.flat_map(run => run) == items
  claim every run in result { run.size > 0 }

  // The list is cut wherever an item doesn't continue the one before it, and nowhere else.
  claim every run in result {
    every i in 1..run.size { continues(run[i - 1], run[i]) }
  }

  claim every i in 1..result.size {
    not continues(result[i - 1][result[i - 1].size - 1], result[i][0])
  }

  var runs = List<List<T>>(), start = 0
  for i in 0..items.size {
    invariant runs.flat_map(run => run) == items[..start] and (i < items.size or start == i)

    end = i + 1
    if end == items.size or not continues(items[i], items[end]) {
      runs.push(items[start..end].list())
      start = end
    }
  }

  runs
}

expect runs_of([1, 2, 4, 6, 7], (a, b) => b == a + 1) == [[1, 2], [4], [6, 7]]
expect runs_of(List<Int>(), (a, b) => a == b).is_empty()
