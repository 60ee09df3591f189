// Chooses the places, which are the folders that hold a large share of the account. A folder is
// known by its key, which starts with that of each folder above it. The top folder's is empty.
import ./shortlist { Key, Shortlist }

const min_place_size = 100

// Whether `count` files are over 1 in 20 of `total`.
pub fn is_large_share(count: Int, total: Int) -> Bool { count * 20 > total }

fn is_enough(count: Int, total: Int) -> Bool {
  count >= min_place_size and is_large_share(count, total)
}

// A file is offered once for each folder above it, and a trail has at most 25 of those. So with
// this much room, a folder that's dropped has no more than 1 in 40 of the files.
const max_candidates = 999

// The folders that may turn out to be places.
pub type Candidates { shortlist: Shortlist }
  claim @shortlist.capacity == max_candidates

pub fn Candidates.new() -> Candidates { Candidates { shortlist: Shortlist.new(max_candidates) } }

// Takes in `count` files that lie directly in `folder`.
pub fn Candidates.offer(edit self, folder: Key, count: Size) {
  if count == 0 { return }
  for at, byte in folder {
    if byte == '/' { @shortlist.offer_many(copy folder[..=at], count) }
  }
}

pub fn Candidates.keys(self) -> List<Key> {
  claim result.size < 1000

  @shortlist.keys().filter(key => @shortlist.votes[key] + @shortlist.rounds >= min_place_size)
}

// Whether a folder that was dropped could be a place among `total` files.
pub fn Candidates.may_miss_place(self, total: Int) -> Bool { is_enough(@shortlist.rounds, total) }

// Some files that lie in `folder`, or below it.
pub data Load { folder: Key, count: Size }

// Returns those of `folders` that are places, each before any that's above it. `total` is the size
// of the whole account.
pub fn choose(folders: [Key], loads: [Load], total: Int) -> List<Key> {
  var chosen = List<Key>()
  for folder in folders.sorted_by(key => (-key.size, key[..])) {
    remaining = loads.sum(load => {
      if load.folder.starts_with(folder) and find(chosen, load.folder) is none {
        load.count
      } else {
        0
      }
    })

    if not folder.is_empty() and is_enough(remaining, total) { chosen.push(folder) }
  }

  chosen
}

// The position in `chosen` of the deepest place that has the files of `folder`.
pub fn find(chosen: [Key], folder: [u8]) -> Size? {
  chosen.find_where(place => folder.starts_with(place))
}
