// Files items under keys, so that a finding need only look at the few attempts that bear on it.

pub type Groups<K: Key, T> { items: Map<K, List<T>> }

// The items that have the key, each once and in their order.
pub fn Groups.at(self, key: K) -> [T] {
  if @items.get(key) is some(items) { items[..] } else { [] }
}

pub fn grouped<K: Key + Copy + Owned, T: Copy + Owned>(
  items: [T],
  keys_of: pure fn(T) -> List<K>,
) -> Groups<K, T> {
  claim every key: K {
    identical(result.at(key), items.filter(item => keys_of(item).has(key)))
  }

  var groups = Groups { items: Map<K, List<T>>() }
  for i, item in items {
    invariant every key: K {
      identical(groups.at(key), items[..i].filter(done => keys_of(done).has(key)))
    }

    groups.add(item, Set.of(keys_of(item)))
  }

  groups
}

fn Groups.add<K: Key + Copy + Owned, T: Copy + Owned>(edit self, item: T, keys: Set<K>) {
  claim every key: K {
    identical(
      @at(key),
      if keys.has(key) { (old self).at(key) + [item] } else { (old self).at(key) },
    )
  }

  for key in keys {
    invariant every other: K {
      is_done = keys.has(other) and not _rest.has(other)
      identical(
        @at(other),
        if is_done { (old self).at(other) + [item] } else { (old self).at(other) },
      )
    }

    @items.get_or_insert(key, []).push(item)
  }
}

// A group that has all the items that fit has as many of them as the whole list.
pub proof fn count_in_group<T: Exact>(items: [T], is_in_group: fn(T) -> Bool, fits: fn(T) -> Bool) {
  require every item in items { not fits(item) or is_in_group(item) }
  claim items.filter(is_in_group).count(fits) == items.count(fits)

  if items.size > 0 { count_in_group(items[..items.size - 1], is_in_group, fits) }
}

test "an item is in each of its groups once" {
  groups = grouped([12, 22, 31], number => [number / 10, number % 10])
  expect groups.at(1) == [12, 31] and groups.at(2) == [12, 22] and groups.at(4).is_empty()
}
