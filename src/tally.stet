// Sums up any number of files by their ages and a few samples.
import xxh
import ./ages { Ages, Vantage, is_too_late }

const max_samples = 3

// The samples are the paths with the lowest hashes. That makes them a fair draw, and the same in
// every run.
type Sample { hash: u64, path: List<u8> }
type Samples = List<Sample> where it.size <= max_samples

fn offer_sample(edit samples: Samples, path: [u8]) {
  hash = xxh.xxh64(path)
  rank = samples.count(sample => sample.hash <= hash)
  if rank >= max_samples { return }
  samples.truncate(max_samples - 1)
  samples.insert(rank, Sample { hash, path })
}

pub type Tally { pub readonly ages: Ages = Ages.new(), samples: Samples = [] }

pub fn Tally.new() -> Tally { Tally {} }

pub fn Tally.count(self) -> Int { @ages.count() }

pub fn Tally.sample_paths(self) -> List<List<u8>> { @samples.map(sample => sample.path).sorted() }

pub fn Tally.add(edit self, path: [u8], date: Moment?, vantage: Vantage) {
  claim @count() == old @count() + 1
  claim if is_too_late(date, vantage) { @ages.past == old @ages.past }

  @ages.add(date, vantage)
  offer_sample(edit @samples, path)
}

pub fn Tally.absorb(edit self, other: Tally) {
  claim @count() == old @count() + other.count()

  @ages.absorb(other.ages)
  for sample in other.samples { offer_sample(edit @samples, sample.path) }
}
