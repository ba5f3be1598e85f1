// Files items under keys, so that a finding need only look at the few attempts that bear on it.

pub type Groups<K: Key, T> { items: Map<K, List<T>> }

// The items that have the key, each once and in their order.
pub fn Groups.at(self, key: K) -> [T] {
  if @items.get(key) is some(items) { items[..] } else { [] }
}

pub fn grouped<K: Key + Copy, T: Copy>(items: [T], keys_of: pure fn(T) -> List<K>) -> Groups<K, T> {
  claim every key: K {
    identical(result.at(key), items.filter(item => keys_of(item).has(key)))
  }

  var groups = Groups { items: Map<K, List<T>>() }
  for item in items {
    for key in Set.of(keys_of(item)) { groups.items.get_or_insert(key, []).push(item) }
  }

  groups
}

test "an item is in each of its groups once" {
  groups = grouped([12, 22, 31], number => [number / 10, number % 10])
  expect groups.at(1) == [12, 31] and groups.at(2) == [12, 22] and groups.at(4).is_empty()
}
