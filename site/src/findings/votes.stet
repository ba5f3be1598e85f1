// Counts people and not searches, so that nobody makes a finding by repeating themselves.
import ../analysis/attempts { Attempt }

pub data Vote<K> { topic: K, visitor: Int }

pub fn voters_by_topic<K: Key + Copy>(votes: [Vote<K>]) -> Map<K, Set<Int>> {
  claim every topic, voters in result {
    every visitor in voters {
      any vote in votes { vote.topic == topic and vote.visitor == visitor }
    }
  }

  claim every topic, voters in result {
    voters.size > 0 and any vote in votes { vote.topic == topic }
  }

  claim every vote in votes {
    result.get(vote.topic) is some(voters) and voters.has(vote.visitor)
  }

  var voters = Map<K, Set<Int>>()
  for vote in votes { voters.get_or_insert(vote.topic, Set()).add(vote.visitor) }
  voters
}

// The visitors behind each topic, where an attempt is a vote for each of its topics.
pub fn visitors_by_topic<K: Key + Copy + Owned>(
  attempts: [Attempt],
  topics_of: pure fn(Attempt) -> List<K>,
) -> Map<K, Set<Int>> {
  claim every topic, visitors in result {
    visitors.size > 0 and every visitor in visitors {
      any attempt in attempts {
        attempt.visitor() == visitor and topics_of(attempt).has(topic)
      }
    }
  }

  claim every attempt in attempts {
    every topic: K {
      if topics_of(attempt).has(topic) {
        result.get(topic) is some(visitors) and visitors.has(attempt.visitor())
      }
    }
  }

  var votes = List<Vote<K>>()
  for i, attempt in attempts {
    invariant every vote in votes {
      any done in attempts {
        done.visitor() == vote.visitor and topics_of(done).has(vote.topic)
      }
    }

    invariant every done in attempts[..i] {
      every topic: K {
        if topics_of(done).has(topic) { votes.has(Vote { topic, visitor: done.visitor() }) }
      }
    }

    for topic in topics_of(attempt) { votes.push(Vote { topic, visitor: attempt.visitor() }) }
  }

  voters_by_topic(votes)
}

// Each different item and how often it comes, with the commonest first.
pub fn by_frequency(items: [Text]) -> List<(Text, Int)> {
  claim every (item, count) in result { items.has(item) and count == items.count_of(item) }
  claim every item in items {
    any (listed, _) in result { listed == item }
  }

  claim every i in 1..result.size { result[i - 1].1 >= result[i].1 }

  var counts = Map<Text, Int>()
  for i, item in items {
    invariant every text: Text {
      (counts.get(text) else 0) == items[..i].count_of(text)
        and counts.has(text) == items[..i].has(text)
    }

    counts.increment(item)
  }

  counts.into_list().sorted_by(((item, count)) => (-count, item[..]))
}

pub fn commonest_first(items: [Text]) -> List<Text> {
  claim every item: Text { result.has(item) == items.has(item) }

  by_frequency(items).map(((item, _)) => item)
}

expect by_frequency(["c", "b", "a", "b"]) == [("b", 2), ("a", 1), ("c", 1)]
