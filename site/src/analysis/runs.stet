// Cuts a list into runs of neighbors. Keystrokes are gathered into phrases this way, and phrases
// into attempts.

pub fn runs_of<T: Copy>(items: [T], continues: pure fn(T, T) -> Bool) -> List<List<T>> {
  // Nothing is lost, repeated or reordered.
  claim identical(result.flat_map(run => run), items)
  claim every run in result { run.size > 0 }

  // The list is cut wherever an item doesn't continue the one before it, and nowhere else.
  claim every run in result {
    every i in 1..run.size { continues(run[i - 1], run[i]) }
  }

  claim every i in 1..result.size {
    not continues(result[i - 1][result[i - 1].size - 1], result[i][0])
  }

  var runs = List<List<T>>(), start = 0
  for i in 0..items.size {
    invariant identical(runs.flat_map(run => run), items[..start])
      and (i < items.size or start == i)

    end = i + 1
    if end == items.size or not continues(items[i], items[end]) {
      runs.push(items[start..end].list())
      start = end
    }
  }

  runs
}

// What each item shares with its neighbor, they all share.
pub proof fn shared_along<T: Exact, K: Key>(run: [T], key: fn(T) -> K) {
  require every i in 1..run.size { key(run[i - 1]) == key(run[i]) }
  claim every i in 0..run.size { key(run[i]) == key(run[run.size - 1]) }

  if run.size > 1 { shared_along(run[1..], key) }
}

expect runs_of([1, 2, 4, 6, 7], (a, b) => b == a + 1) == [[1, 2], [4], [6, 7]]
expect runs_of(List<Int>(), (a, b) => a == b).is_empty()
