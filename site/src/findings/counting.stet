// How the claims on the three lists count people. None of this is built into the page.
import ../analysis/attempts { Attempt }

// The different visitors who have an attempt that `fits`.
pub spec fn visitors_who(attempts: [Attempt], fits: fn(Attempt) -> Bool) -> SpecSet<Int> {
  opaque

  claim every attempt in attempts { not fits(attempt) or result.has(attempt.visitor()) }
  claim every visitor in result.keys() {
    any attempt in attempts { attempt.visitor() == visitor and fits(attempt) }
  }

  claim result.size() == 0 or any attempt in attempts { fits(attempt) }

  group = SpecSet.of(attempts.filter(fits).map(attempt => attempt.visitor()))
  prove group.size() == 0 or group.has(group.keys()[0])
  group
}

// The set has everyone in the group, and nobody else.
pub spec fn are_exactly(visitors: Set<Int>, group: SpecSet<Int>) -> Bool {
  (every visitor in visitors { group.has(visitor) })
    and every visitor in group.keys() { visitors.has(visitor) }
}

pub proof fn no_more_than(visitors: Set<Int>, group: SpecSet<Int>) {
  require every visitor in visitors { group.has(visitor) }
  claim visitors.size <= group.size()
}

pub proof fn same_size(visitors: Set<Int>, group: SpecSet<Int>) {
  about are_exactly(visitors, group)
  claim if are_exactly(visitors, group) { visitors.size == group.size() }

  if are_exactly(visitors, group) {
    pigeonhole(visitors.keys(), it => it, group.keys())
    pigeonhole(group.keys(), it => it, visitors.keys())
  }
}
