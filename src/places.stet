// Chooses the places, which are the folders that hold a large share of the account. A folder is
// known by its key, which starts with that of each folder above it. The top folder's is empty.
import ./shortlist { Key, Shortlist }

const min_place_size = 100

// Whether `count` files are over 1 in 20 of `total`.
pub fn is_large_share(count: Int, total: Int) -> Bool { count * 20 > total }

fn is_enough(count: Int, total: Int) -> Bool {
  count >= min_place_size and is_large_share(count, total)
}

// A file is offered once for each folder above it, and a trail has at most 25 of those. So with
// this much room, a folder that's dropped has no more than 1 in 40 of the files.
const max_candidates = 999

// The folders that may turn out to be places.
pub type Candidates { shortlist: Shortlist }
  claim @shortlist.capacity == max_candidates

pub fn Candidates.new() -> Candidates { Candidates { shortlist: Shortlist.new(max_candidates) } }

// Takes in `count` files that lie directly in `folder`.
pub fn Candidates.offer(edit self, folder: Key, count: Size) {
  if count == 0 { return }
  for at, byte in folder {
    if byte == '/' { @shortlist.offer_many(copy folder[..=at], count) }
  }
}

pub fn Candidates.keys(self) -> List<Key> {
  claim result.size < 1000

  @shortlist.keys().filter(key => @shortlist.votes[key] + @shortlist.rounds >= min_place_size)
}

// Whether a folder that was dropped could be a place among `total` files.
pub fn Candidates.may_miss_place(self, total: Int) -> Bool { is_enough(@shortlist.rounds, total) }

// Some files that lie in `folder`, or below it.
pub data Load { folder: Key, count: Size }

spec fn is_place(folder: Key, loads: [Load], chosen: [Key], total: Int) -> Bool {
  not folder.is_empty()
    and untaken(loads, chosen, folder) >= 100
    and untaken(loads, chosen, folder) * 20 > total
}

// The files below `folder` that no deeper place among `chosen` has.
spec fn untaken(loads: [Load], chosen: [Key], folder: Key) -> Int {
  loads.sum(load => if is_left_for(load, chosen, folder) { load.count } else { 0 })
}

spec fn is_left_for(load: Load, chosen: [Key], folder: Key) -> Bool {
  load.folder.starts_with(folder)
    and not chosen.any(place => place.size > folder.size and load.folder.starts_with(place))
}

// Returns those of `folders` that are places, each before any that's above it. `total` is the size
// of the whole account.
pub fn choose(folders: [Key], loads: [Load], total: Int) -> List<Key> {
  claim every place in result { folders.has(place) and is_place(place, loads, result, total) }
  claim every folder in folders {
    if is_place(folder, loads, result, total) { result.has(folder) }
  }

  claim every first in 0..result.size {
    every later in first..result.size { result[first].size >= result[later].size }
  }

  deepest_first = folders.sorted_by(key => (-key.size, key[..]))
  var chosen = List<Key>()
  for at, folder in deepest_first {
    invariant every place in chosen {
      deepest_first[..at].has(place) and is_place(place, loads, chosen, total)
    }

    invariant every done in deepest_first[..at] {
      if is_place(done, loads, chosen, total) { chosen.has(done) }
    }

    invariant every first in 0..chosen.size {
      every later in first..chosen.size { chosen[first].size >= chosen[later].size }
    }

    remaining = loads.sum(load => {
      is_left = load.folder.starts_with(folder) and find(chosen, load.folder) is none
      if is_left { load.count } else { 0 }
    })

    prove every done in deepest_first[..at] { done.size >= folder.size }
    prove remaining <= untaken(loads, chosen, folder)
    prove chosen.has(folder) or remaining == untaken(loads, chosen, folder)
    prove every done in deepest_first[..=at] {
      untaken(loads, chosen + [folder], done) == untaken(loads, chosen, done)
    } by {
      takes_nothing_deeper(loads, chosen, folder, done)
    }

    if not folder.is_empty() and is_enough(remaining, total) { chosen.push(folder) }
  }

  chosen
}

proof fn takes_nothing_deeper(loads: [Load], chosen: [Key], place: Key, folder: Key) {
  require place.size <= folder.size
  claim untaken(loads, chosen + [place], folder) == untaken(loads, chosen, folder)
}

// The position in `chosen` of the deepest place that has the files of `folder`.
pub fn find(chosen: [Key], folder: [u8]) -> Size? {
  chosen.find_where(place => folder.starts_with(place))
}
