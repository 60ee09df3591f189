type Small = u8 where it < 6

test "it keeps every key with a large share, and never too many" (
  stream: List<Small>,
  capacity: Small,
) {
  var shortlist = Shortlist.new(capacity)
  for byte in stream { shortlist.offer([byte]) }
  keys = shortlist.keys()
  expect keys.size <= capacity
  for byte in stream {
    is_large = stream.count(each => each == byte) * (capacity + 1) > stream.size
    expect keys.has([byte]) or not is_large
  }
}

test "a family is found whether it comes before a flood of other names or after it" {
  family_start = each(0, 4000, 8900)
  var shortlist = Shortlist.new(10)
  for number in 0..10_000 {
    name = if family_start <= number < family_start + 1100 { "family" } else { "other {number}" }
    shortlist.offer(name.bytes)
  }

  expect shortlist.keys().has("family".bytes)
}

test "offering a key many times at once is like offering it that often" (
  stream: List<(Small, Small)>,
  capacity: Small,
) {
  var at_once = Shortlist.new(capacity), one_by_one = Shortlist.new(capacity)
  for (byte, times) in stream {
    at_once.offer_many([byte], times)
    for _ in 0..times { one_by_one.offer([byte]) }
  }

  expect at_once.votes == one_by_one.votes and at_once.rounds == one_by_one.rounds
}
