// Chooses the places, which are the folders that hold a large share of the account. A folder is
// known by its key, which starts with that of each folder above it. The top folder's is empty.
import ./shortlist { Key }

const min_place_size = 100

// Whether `count` files are over 1 in 20 of `total`.
pub fn is_large_share(count: Int, total: Int) -> Bool { count * 20 > total }

fn is_enough(count: Int, total: Int) -> Bool {
  count >= min_place_size and is_large_share(count, total)
}

// Some files that lie in `folder`, or below it.
pub data Load { folder: Key, count: Size }

// Returns those of `folders` that are places, each before any that's above it. `total` is the size
// of the whole account.
pub fn choose(folders: [Key], loads: [Load], total: Int) -> List<Key> {
  var chosen = List<Key>()
  for folder in folders.sorted_by(key => (-key.size, key[..])) {
    remaining = loads.sum(load => {
      if load.folder.starts_with(folder) and find(chosen, load.folder) is none {
        load.count
      } else {
        0
      }
    })

    if not folder.is_empty() and is_enough(remaining, total) { chosen.push(folder) }
  }

  chosen
}

// The position in `chosen` of the deepest place that has the files of `folder`.
pub fn find(chosen: [Key], folder: [u8]) -> Size? {
  chosen.find_where(place => folder.starts_with(place))
}
