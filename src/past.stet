// Decides which files are judged together. That changes the growth, so it's decided from the files
// that are dated in the past alone, and this module never learns of any others.
import ./ages { History }
import ./floods { Floods }
import ./growth { Growth }
import ./places { Load }
import ./series { Series }
import ./shapes
import ./shortlist { Key }

// Fewer files than this aren't a family, however small the account is.
const min_family_size = 10

const recent_days = 14

// Whether `count` files are enough for a family, among `total`.
pub fn is_large(count: Int, total: Int, rarity: Int) -> Bool {
  count >= min_family_size and count * rarity > total
}

// The ages of a family's files.
pub data DatedFamily { key: Key, history: History }

pub fn DatedFamily.folder(self) -> [u8] { shapes.folder_key_of(@key) }

// The ages of some files that lie in `folder`, or below it, and are in no family that's judged.
pub data DatedPile { folder: Key, history: History }

// `lone` has the files that are judged as the place's own family, or none if it has too few.
pub data Place { folder: Key, lone: History? }

pub type Past {
  pub readonly count: Int,
  pub readonly rarity: Int,
  pub readonly places: List<Place>,  // the deepest first
  pub readonly pool: History,        // the files that aren't judged with a family or a place
  pub readonly busiest_day: Size,    // the most files of one recent age, in the whole account
  family_floods: Floods,             // among the judged families and the series
  all_floods: Floods,                // among those and the places' lone files
  shares: Map<Key, Growth>,          // of the families that are batches in a series
}

// `piles` has the other files, with one for each folder that may be a place.
pub fn Past.of(families: [DatedFamily], piles: [DatedPile], rarity: Int) -> Past {
  claim result.count == files_in_families(families) + files_in(piles)
  claim result.rarity == rarity

  // Each file is judged once: with its family, with its place, or else in the pool.
  claim result.pool.count
      + lone_files_in(result.places)
      + files_in_families(families.filter(family => result.is_judged_alone(family.history)))
    == result.count

  count = families.sum(family => family.history.count) + piles.sum(pile => pile.history.count)
  unjudged = families.filter(family => not is_large(family.history.count, count, rarity))
  loose =
    unjudged.map(family => DatedPile { folder: family.folder(), history: family.history }) + piles
  (all_places, pool) =
    distribute(loose, choose_places(families, piles, count, rarity), count, rarity)

  judged = families.filter(family => is_large(family.history.count, count, rarity))
  all_series = series.find(judged)
  family_floods = Floods.among(judged.map(family => family.history))
    .plus(Floods.among(all_series.map(each => each.history)))
  all_floods = family_floods.plus(Floods.among(all_places.filter_map(place => place.lone)))
  Past {
    count,
    rarity,
    places: all_places,
    pool,
    busiest_day: busiest_day_of(
      families.map(family => family.history) + piles.map(pile => pile.history)
    ),
    family_floods,
    all_floods,
    shares: judge_series(all_series, count, family_floods),
  }
}

spec fn files_in(piles: [DatedPile]) -> Int { piles.sum(pile => pile.history.count) }

spec fn files_in_families(families: [DatedFamily]) -> Int {
  families.sum(family => family.history.count)
}

spec fn lone_files_in(all_places: [Place]) -> Int {
  all_places.sum(place => place.lone?.count else 0)
}

// Judges each series as one family, and gives each of its batches a share.
fn judge_series(all_series: [Series], total: Int, floods: Floods) -> Map<Key, Growth> {
  var shares = Map<Key, Growth>()
  for each in all_series {
    whole = growth.judge(each.history, total, floods.companions_of(each.history))
    for at, share in each.shares(whole) { shares[each.batches[at].key] = share }
  }

  shares
}

// A family with a large share of the account is left aside, since it says where it is by itself.
fn choose_places(
  families: [DatedFamily],
  piles: [DatedPile],
  total: Int,
  rarity: Int,
) -> List<Key> {
  var loads = piles.map(pile => Load { folder: pile.folder, count: pile.history.count })
  for family in families {
    count = family.history.count
    is_left_aside = is_large(count, total, rarity) and places.is_large_share(count, total)
    if not is_left_aside { loads.push(Load { folder: family.folder(), count }) }
  }

  places.choose(piles.map(pile => pile.folder), loads, total)
}

// Gives each of the `chosen` folders its lone files. Returns those places, and the pool.
fn distribute(
  loose: [DatedPile],
  chosen: [Key],
  total: Int,
  rarity: Int,
) -> (List<Place>, History) {
  claim lone_files_in(result.0) + result.1.count == files_in(loose)

  var below = List.filled(chosen.size, History.new()), pool = History.new()
  for done, pile in loose {
    invariant pool.count + below.sum(each => each.count) == files_in(loose[..done])

    edit history = if places.find(chosen, pile.folder) is some(at) { below[at] } else { pool }
    history.absorb(pile.history)
  }

  var all_places = List<Place>()
  for at, history in below {
    invariant pool.count + lone_files_in(all_places) + below[at..].sum(each => each.count)
      == files_in(loose)

    (lone, pooled) = divide(history, total, rarity)
    all_places.push(Place { folder: chosen[at], lone })
    pool.absorb(pooled)
  }

  (all_places, pool)
}

// Divides a place's lone files into those that are judged as a family and those that are pooled.
fn divide(lone: History, total: Int, rarity: Int) -> (History?, History) {
  // No file is lost, whatever its age.
  claim (result.0?.count else 0) + result.1.count == lone.count
  claim every days in 0..128 {
    (if result.0 is some(judged) { judged.by_day[days] } else { 0 }) + result.1.by_day[days]
      == lone.by_day[days]
  }

  if not is_large(lone.count, total, rarity) { return (none, lone) }

  // One old index.html doesn't show that a cache is never cleaned.
  (young, aged) = lone.split()
  if aged.count * 100 < lone.count { (young, aged) } else { (lone, History.new()) }
}

spec fn files_aged(histories: [History], days: Int) -> Int {
  histories.sum(history => history.by_day.get(days) else 0)
}

fn busiest_day_of(histories: [History]) -> Size {
  claim every days in 0..14 { files_aged(histories, days) <= result }
  claim any days in 0..14 { files_aged(histories, days) == result }

  var account = History.new()
  for at, history in histories {
    invariant every days in 0..14 { account.by_day[days] == files_aged(histories[..at], days) }

    account.absorb(history)
  }

  account.by_day[..recent_days].max() else panic("there are recent days")
}

pub fn Past.is_judged_alone(self, family: History) -> Bool {
  is_large(family.count, @count, @rarity)
}

// The family has to be one of the account's.
pub fn Past.judge(self, family: DatedFamily) -> Growth {
  claim if not @is_judged_alone(family.history) { result.pace == 0 }

  history = family.history
  if not @is_judged_alone(history) {
    return Growth { finding: if history.count == 0 { :no_dates } else { :few_dates } }
  }

  @shares.get(family.key) else growth.judge(history, @count, @family_floods.companions_of(history))
}

// The place has to be one of `places`. Returns none if it has too few lone files to judge.
pub fn Past.judge_lone(self, place: Place) -> Growth? {
  files = try place.lone
  growth.judge(files, @count, @all_floods.companions_of(files))
}

// The pool may hide a factory whose names weren't recognized, so it's judged too.
pub fn Past.judge_pool(self) -> Growth { growth.judge(@pool, @count) }
