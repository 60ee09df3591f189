// Finds the keys that make up a large share of a stream, in a fixed amount of memory. This is the
// algorithm of Misra and Gries.

pub type Key = List<u8>

pub type Shortlist {
  pub readonly capacity: Size,
  pub readonly votes: Map<Key, Int> = Map(),
  pub readonly offered: ProofOnly<List<Key>> = proof_only([]),

  // How often the list has overflowed. No key that's missing from it came more often than this.
  pub readonly rounds: Size = 0,
}
  claim @votes.size <= @capacity
  claim every _, votes in @votes { votes >= 1 }

  // Each round cancels one vote for each of `capacity + 1` different keys.
  claim @votes.values().sum() + @rounds * (@capacity + 1) == @offered.size
  claim every key: Key {
    @offered.count(each => each == key) <= (@votes.get(key) else 0) + @rounds
  }

  claim every key, votes in @votes { votes <= @offered.count(each => each == key) }

pub fn Shortlist.new(capacity: Size) -> Shortlist {
  claim result.capacity == capacity and result.offered.size == 0

  Shortlist { capacity }
}

pub fn Shortlist.offer(edit self, key: Key) {
  claim @capacity == old @capacity
  claim @offered == old @offered + [key]

  @offered = proof_only(@offered + [key])
  if edit @votes.get(key) is some(votes) {
    votes += 1
  } else if @votes.size < @capacity {
    @votes[key] = 1
  } else {
    @votes = after_round(@votes)
    @rounds += 1
  }
}

spec fn repeated(key: Key, times: Int) -> [Key] { range_list(0, times).map(_ => key) }

// Does the same as that many offers, but at once.
pub fn Shortlist.offer_many(edit self, key: Key, times: Size) {
  claim @capacity == old @capacity
  claim @offered == old @offered + repeated(key, times)

  for done in 0..times {
    invariant @capacity == old @capacity and @offered == old @offered + repeated(key, done)

    if edit @votes.get(key) is some(votes) {
      votes += times - done
      @offered = proof_only(@offered + repeated(key, times - done))
      return
    }

    @offer(key)
  }
}

// Takes a vote from every key, and drops those that have none left.
fn after_round(take votes: Map<Key, Int>) -> Map<Key, Int> {
  for _, edit count in votes { count -= 1 }
  votes.retain((_, count) => count > 0)
  votes
}

pub fn Shortlist.keys(self) -> List<Key> {
  claim result.size <= @capacity

  // No key with a large share is missed, whatever the order in which it came.
  claim every key: Key {
    if @offered.count(each => each == key) * (@capacity + 1) > @offered.size { result.has(key) }
  }

  @votes.keys()
}
