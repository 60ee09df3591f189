// Says where the leftover is.
import ./census { Counts }
import ./forecast { Gain }
import ./growth { Growth }
import ./places
import ./summary { Row, expected_lone_gain }
import ./tally { Tally }

const min_entry_size = 100

// A place's part of the leftover: its lone files, and its families that aren't listed.
pub data Entry {
  template: List<u8>,
  lone_growth: Growth?,  // none if its lone files are too few to be judged by themselves
  tally: Tally = Tally.new(),
  lone_count: Int = 0,
  family_count: Int = 0,
  family_gain: Gain = Gain {},
}

pub fn Entry.gain(self) -> Gain { Gain.if_judged(@lone_growth).plus(@family_gain) }

fn Entry.add_lone_files(edit self, files: Tally) {
  @tally.absorb(files)
  @lone_count += files.count()
}

fn Entry.add_family(edit self, family: Row) {
  @tally.absorb(family.tally)
  @family_count += 1
  @family_gain = @family_gain.plus(Gain.of(family.growth))
}

pub data Breakdown { entries: List<Entry>, elsewhere: Tally, elsewhere_gain: Gain }

pub spec fn Breakdown.count(self) -> Int { count_of(@entries) + @elsewhere.count() }

pub spec fn Breakdown.expected_gain(self) -> Int {
  expected_gain_of(@entries) + @elsewhere_gain.expected
}

spec fn count_of(entries: [Entry]) -> Int { entries.sum(entry => entry.tally.count()) }

spec fn expected_gain_of(entries: [Entry]) -> Int {
  entries.sum(entry => Gain.if_judged(entry.lone_growth).expected + entry.family_gain.expected)
}

// `unlisted` has the families that are in the leftover.
pub fn Breakdown.of(counts: Counts, unlisted: [Row]) -> Breakdown {
  // Nothing is lost, or shown twice.
  claim result.count() == counts.leftover.count() + unlisted.sum(row => row.tally.count())
  claim result.expected_gain()
    == expected_lone_gain(counts.past) + unlisted.sum(row => Gain.of(row.growth).expected)

  claim every entry in result.entries { entry.tally.count() >= 100 }

  all = with_every_place(counts, unlisted)
  var entries = List<Entry>(), elsewhere = copy all.elsewhere, elsewhere_gain = all.elsewhere_gain
  for at, entry in all.entries {
    invariant count_of(entries) + elsewhere.count()
      == count_of(all.entries[..at]) + all.elsewhere.count()
    invariant expected_gain_of(entries) + elsewhere_gain.expected
      == expected_gain_of(all.entries[..at]) + all.elsewhere_gain.expected

    if entry.tally.count() >= min_entry_size {
      entries.push(entry)
    } else {
      elsewhere.absorb(entry.tally)
      elsewhere_gain = elsewhere_gain.plus(entry.gain())
    }
  }

  entries.sort_by(entry => (-entry.tally.count(), entry.template[..]))
  Breakdown { entries, elsewhere, elsewhere_gain }
}

// This has an entry for each place, however small, so `elsewhere` is just what's in none.
fn with_every_place(counts: Counts, unlisted: [Row]) -> Breakdown {
  claim result.count() == counts.leftover.count() + unlisted.sum(row => row.tally.count())
  claim result.expected_gain()
    == expected_lone_gain(counts.past) + unlisted.sum(row => Gain.of(row.growth).expected)

  dated = counts.past
  folders = dated.places.map(place => place.folder)
  var entries = List<Entry>(), elsewhere = Tally.new(), elsewhere_gain = Gain.of(dated.judge_pool())
  for at, place in dated.places {
    invariant count_of(entries) == 0
    invariant expected_gain_of(entries)
      == dated.places[..at].sum(done => Gain.if_judged(dated.judge_lone(done)).expected)

    template = template_of(counts, place.folder)
    entries.push(Entry { template, lone_growth: dated.judge_lone(place) })
  }

  for at, pile in counts.piles {
    invariant count_of(entries) + elsewhere.count()
      == counts.piles[..at].sum(done => done.tally.count())

    if places.find(folders, pile.folder) is some(place) {
      entries[place].add_lone_files(pile.tally)
    } else {
      elsewhere.absorb(pile.tally)
    }
  }

  for at, row in unlisted {
    invariant count_of(entries) + elsewhere.count()
      == counts.leftover.count() + unlisted[..at].sum(done => done.tally.count())
    invariant expected_gain_of(entries) + elsewhere_gain.expected
      == expected_lone_gain(dated) + unlisted[..at].sum(done => Gain.of(done.growth).expected)

    if places.find(folders, row.folder) is some(place) {
      entries[place].add_family(row)
    } else {
      elsewhere.absorb(row.tally)
      elsewhere_gain = elsewhere_gain.plus(Gain.of(row.growth))
    }
  }

  Breakdown { entries, elsewhere, elsewhere_gain }
}

fn template_of(counts: Counts, place: [u8]) -> List<u8> {
  pile = counts.piles.first_where(each => each.folder == place) else panic("a place has a pile")
  pile.template?.bytes() else panic("a folder is entered before the files below it are counted")
}
