// Finds batches that keep coming under new names, such as each day's album. Each is a family that
// has stopped, so only the series shows the growth.
import ./ages { History, day, history_days }
import ./growth { Finding, Growth }
import ./pacing { pace_days }
import ./past { DatedFamily }
import ./shapes
import ./shortlist { Key }

// A monthly job has this many days in a history.
const min_batch_days = 4

// `history` has the files of all the batches.
pub data Series { batches: List<DatedFamily>, history: History }

// From the deepest folders up, a folder takes the remaining batches below it that have one
// extension, if they make a series. That keeps a cache or an old site out of a series beside it.
pub fn find(families: [DatedFamily]) -> List<Series> {
  var found = List<Series>(), left = families.filter(family => growth.is_batch(family.history))
  deepest = left.map(batch => batch.folder().count(byte => byte == '/')).max() else return []
  for depth in reverse 0..=deepest {
    groups = left.group_by(batch => (folder_at(batch.folder(), depth), extension_of(batch.key)))
    left.clear()
    for (folder, _), unsorted in groups {
      // The largest comes last, whatever the order of the listing.
      batches = unsorted.sorted_by(batch => (batch.history.count, batch.key[..]))
      alike = without_lone_batch(batches)
      if folder is not none and is_series(alike) {
        found.push(Series.of(alike))
        left.extend(batches[alike.size..])
      } else {
        left.extend(batches)
      }
    }
  }

  found
}

// The first `depth` names of a folder's key, if it has that many.
fn folder_at(folder: [u8], depth: Int) -> Key? {
  var end: Size = 0
  for _ in 0..depth { end += 1 + try folder[end..].find('/') }
  copy folder[..end]
}

fn extension_of(key: [u8]) -> List<u8> {
  name = key[shapes.folder_key_of(key).size..]
  copy (name.cut_last('.').1 else [])
}

// A batch that's over ten times as large as any other is taken for a one-off import.
fn without_lone_batch(by_size: [DatedFamily]) -> [DatedFamily] {
  [.., second, largest] = by_size else return by_size
  if largest.history.count > 10 * second.history.count {
    by_size[..by_size.size - 1]
  } else {
    by_size
  }
}

fn age_in_days(history: History) -> Int {
  span = history.span else panic("a batch has a file that's dated in the past")
  span.newest / day
}

// One more batch doesn't bring back a series that had stopped.
fn is_series(batches: [DatedFamily]) -> Bool {
  var days: [Size; history_days] = [0; history_days]
  for batch in batches {
    age = age_in_days(batch.history)
    if age < history_days { days[age] += batch.history.count }
  }

  ages = List.filled_by(history_days, age => age).filter(age => days[age] > 0)
  ages.size >= min_batch_days and not growth.has_stopped(ages[1] - ages[0], days[ages[1]..])
}

fn Series.of(batches: [DatedFamily]) -> Series {
  var history = History.new()
  for batch in batches { history.absorb(batch.history) }
  Series { batches, history }
}

// Gives each batch its part of `whole`, which is the growth of the series. Those from the four
// weeks up to its newest share the pace.
pub fn Series.shares(self, whole: Growth) -> List<Growth> {
  end = age_in_days(@history) + pace_days
  weights = @batches.map(batch => Size(batch.history.by_day.first_items(end).sum()))
  finding: Finding = match whole.finding {
    :piling_up | :speeding_up | :taking_over => :series_grows
    :trickling => :series_trickles
    else => whole.finding
  }

  paces = apportion(whole.pace, weights)
  List.filled_by(paces.size, at => Growth {
    finding: if weights[at] > 0 { finding } else { :silent },
    pace: paces[at],
  })
}

// Divides `total` in proportion to `weights`.
fn apportion(total: Size, weights: [Size]) -> List<Size> {
  require weights.sum() > 0

  // Rounding loses no gain, and counts none twice.
  claim result.size == weights.size and result.sum() == total

  var shares = List<Size>(), left: Size = total, weight_left = weights.sum()
  for weight in weights {
    share = if weight == weight_left { left } else { left * weight / weight_left }
    shares.push(share)
    left -= share
    weight_left -= weight
  }

  shares
}
