// Compares the survey of a drawn account with a slow model, which keeps every file and follows the
// rules for places and series word for word. It shares only the verdict on a given set of ages.
import clock { FakeClock }
import io
import system { FakeDisk }
import time
import ./ages { Ages, History, Vantage, day }
import ./breakdown { Breakdown }
import ./fake_files { set_date }
import ./forecast { Gain }
import ./growth { Growth }
import ./summary { Summary }
import ./survey

with Fs, Disk, FileInfo, FileControl = FakeDisk.new()

// Ages are compared exactly, and the fake disk's calls take time.
with Clock = FakeClock { frozen: true }

// The deepest come first.
table Spot | template: Str       | paths: [Str] {
  thumbs   | "cache/<n>/thumbs/" | ["cache/1/thumbs/", "cache/2/thumbs/"]
  shards   | "cache/<n>/"        | ["cache/1/", "cache/2/"]
  pages    | "cache/pages/"      | ["cache/pages/"]
  cache    | "cache/"            | ["cache/"]
  caches   | "caches/"           | ["caches/"]
  top      | ""                  | [""]
}

// A lot's files have names of one family, or of a new family every `few` or `dozen`, or of none.
table Naming | family_size: Int {
  numbered   | 1000
  dozen      | 12
  few        | 9
  worded     | 1
}

// A lot's files take turns at `days` days, `together` at a time and `step` days apart.
table Dating | newest: Int | days: Int | together: Int | step: Int {
  weekly     | 0           | 7         | 1             | 1
  young      | 0           | 20        | 1             | 1
  piling     | 0           | 60        | 1             | 1
  borderline | 34          | 2         | 1             | 1
  ancient    | 400         | 1         | 1             | 1
  skewed     | -3          | 6         | 1             | 1
  future     | -365        | 1         | 1             | 1
  bunched    | -1          | 10        | 12            | 1
  spaced     | 2           | 10        | 12            | 6
  lapsed     | 50          | 10        | 12            | 1
}

table Amount | files: Int {
  stray      | 1
  some_files | 10
  half       | 50
  most       | 98
  enough     | 110
}

// Some files that lie in one spot, and are named and dated in one way.
data Lot { spot: Spot, naming: Naming, dating: Dating, amount: Amount }
type Lots = List<Lot> where it.size <= 7
type Top = Int where 1 <= it <= 12

// `folder` is the template of the one that it lies in. A negative age is too late to be judged.
data File { path: Text, folder: Text, kind: Text, days: Int }

fn File.date(self, origin: Moment) -> Moment { origin - day * @days - 1h }

// The files have their ages at `origin`.
fn make(lots: [Lot], origin: Moment) -> List<File> {
  var files = List<File>()
  for Lot { spot, naming, dating, amount } in lots {
    for number in 0..amount.files {
      series = if naming is :worded { files.size } else { number / naming.family_size }
      name = "{naming.name}{"_".repeat(series % 30)}-{"_".repeat(series / 30)}."
      path = "{spot.paths[number % spot.paths.size]}{name}{files.size}"
      Fs.files["top/{path}"] = []
      days = dating.newest + number / dating.together % dating.days * dating.step
      files.push(File { path, folder: spot.template, kind: spot.template + name, days })
    }
  }

  top: Path = "top"
  for spot in Spot.all.filter(spot => spot is not :top) {
    (above, _) = spot.template.trim_suffix("/").cut_last('/')
    folder = if spot.template.count("/") == 1 { "" } else { "{above}/" }
    for path in spot.paths {
      io.make_folders(top.inside(path.trim_suffix("/")) else panic("it's inside"))
      files.push(File { path, folder, kind: spot.template, days: 400 })
    }
  }

  for file in files { set_date(file.path, file.date(origin)) }
  files
}

fn history_of(files: [File]) -> History {
  var ages = Ages.new()
  now = Clock.now()
  for file in files { ages.add(file.date(now), Vantage { now }) }
  ages.past
}

// `sizes` has the number of each kind of file.
data Model {
  files: List<File>,
  dated: List<File>,
  sizes: Map<Text, Int>,
  dated_sizes: Map<Text, Int>,
  rarity: Int,
}

fn Model.new(files: [File], rarity: Int, origin: Moment) -> Model {
  dated = files.filter(file => file.days >= 0 and file.date(origin) <= Clock.now())
  var sizes = Map<Text, Int>(), dated_sizes = Map<Text, Int>()
  for file in files { sizes.increment(file.kind) }
  for file in dated { dated_sizes.increment(file.kind) }
  Model { files, dated, sizes, dated_sizes, rarity }
}

fn Model.can_be_judged(self, count: Int) -> Bool { count >= 10 and count * @rarity > @dated.size }

fn Model.is_judged(self, kind: Str) -> Bool { @can_be_judged(@dated_sizes.get(kind) else 0) }

fn Model.is_family(self, kind: Str) -> Bool {
  @is_judged(kind) or (@sizes[kind] >= 10 and @sizes[kind] * @rarity > @files.size)
}

fn Model.places(self) -> List<Text> {
  var chosen = List<Text>()
  var remaining = @dated.filter(
    file => not (@is_judged(file.kind) and @dated_sizes[file.kind] * 20 > @dated.size)
  )
  for spot in Spot.all.filter(spot => spot is not :top) {
    count = remaining.count(file => file.folder.starts_with(spot.template))
    if count >= 100 and count * 20 > @dated.size {
      chosen.push(spot.template)
      remaining.retain(file => not file.folder.starts_with(spot.template))
    }
  }

  chosen
}

// It's empty for a file that's in no place.
fn place_of(file: File, chosen: [Text]) -> Text {
  chosen.filter(place => file.folder.starts_with(place)).max_by(place => place.size) else ""
}

fn Model.verdict(self, files: History, others: [History]) -> Growth {
  companions = others
    .filter(other => growth.may_be_new_flood(other) and other.count <= 2 * files.count)
    .sum(other => other.count)
  is_flood = growth.may_be_new_flood(files)
  growth.judge(files, @dated.size, if is_flood { companions - files.count } else { 0 })
}

// Each series is given by the kinds of its batches, the smallest first. All have one extension.
fn Model.series(self) -> List<List<Text>> {
  batches = Map.of(@dated_sizes.keys(), kind => (kind, @dated.filter(file => file.kind == kind)))
  var left = batches.keys()
    .filter(
      kind => @is_judged(kind) and batches[kind].all(file => file.days == batches[kind][0].days)
    )
    .sorted_by(kind => (batches[kind].size, kind[..]))
  var found = List<List<Text>>()
  for spot in Spot.all {
    var kinds = left.filter(kind => kind.starts_with(spot.template))
    if kinds is [.., second, largest] and batches[largest].size > 10 * batches[second].size {
      _ = kinds.pop()
    }

    files = @dated.filter(file => kinds.has(file.kind))
    days = Set.of(files.map(file => file.days).filter(age => age < 128)).keys().sorted()
    if days.size < 4 { continue }

    // These are the earlier batches, as they looked on the day of the latest.
    earlier = files.filter(file => file.days > days[0] and file.days < 128)
    then = history_of(earlier.map(file => File { ..file, days: file.days - days[0] }))
    if growth.judge(then, @dated.size).finding is :silent { continue }

    left.retain(kind => not kinds.has(kind))
    found.push(kinds)
  }

  found
}

fn Model.shares(self, kinds: [Text], whole: Growth) -> List<(Text, Growth)> {
  files = @dated.filter(file => kinds.has(file.kind))
  newest = files.map(file => file.days).min() else panic("a series has files")
  var unshared = files.filter(file => file.days < min(newest + 28, 128)), pace = whole.pace
  var shares = List<(Text, Growth)>()
  for kind in kinds {
    count = unshared.count(file => file.kind == kind)
    share = if count == 0 { 0 } else { pace * count / unshared.size }
    shares.push((kind, Growth { ..whole, pace: share }))
    unshared.retain(file => file.kind != kind)
    pace -= share
  }

  shares
}

data Verdicts { families: Map<Text, Growth>, places: Map<Text, Growth>, pool: Growth }

fn Model.verdicts(self) -> Verdicts {
  chosen = @places()
  families = Map.of(
    @dated_sizes.keys().filter(kind => @is_judged(kind)),
    kind => (kind, history_of(@dated.filter(file => file.kind == kind))),
  )

  loose = @dated.filter(file => not @is_judged(file.kind))
  var pool = loose.filter(file => place_of(file, chosen) == ""), alone = Map<Text, History>()
  for place in chosen {
    lone = loose.filter(file => place_of(file, chosen) == place)
    aged = lone.filter(file => file.days >= 35)
    if not @can_be_judged(lone.size) {
      pool.append(lone)
    } else if aged.size * 100 < lone.size {
      pool.append(aged)
      alone[place] = history_of(lone.filter(file => file.days < 35))
    } else {
      alone[place] = history_of(lone)
    }
  }

  all_series = @series()
  wholes = all_series.map(kinds => history_of(@dated.filter(file => kinds.has(file.kind))))
  others = families.values() + wholes
  var judged = Map.of(families.keys(), kind => (kind, @verdict(families[kind], others)))
  for at, kinds in all_series {
    for (kind, share) in @shares(kinds, @verdict(wholes[at], others)) { judged[kind] = share }
  }

  Verdicts {
    families: judged,
    places: Map.of(alone.keys(), place => (place, @verdict(alone[place], others + alone.values()))),
    pool: growth.judge(history_of(pool), @dated.size),
  }
}

fn gain_of(verdicts: [Growth]) -> Gain {
  Gain {
    expected: verdicts.filter(each => each.finding.accumulates).sum(each => each.pace),
    worst: verdicts.sum(each => each.pace),
  }
}

fn expect_same(summed: Summary, model: Model) {
  (chosen, verdicts) = (model.places(), model.verdicts())
  expect summed.seen == model.files.size
  expect summed.gain
    == gain_of(verdicts.families.values() + verdicts.places.values() + [verdicts.pool])

  samples = summed.rows.map(row => row.tally.sample_paths()[0].utf8_lossy())
  listed = model.files.filter(file => samples.has(file.path)).map(file => file.kind)
  leftover = model.files.filter(file => not listed.has(file.kind))
  shown = chosen
    .map(place => (place, leftover.filter(file => place_of(file, chosen) == place)))
    .filter(((_, files)) => files.size >= 100)
    .sorted_by(((place, files)) => (-files.size, place[..]))
  Breakdown { entries, elsewhere, elsewhere_gain } = summed.breakdown
  expect entries.map(entry => entry.template.utf8_lossy()) == shown.map(((place, _)) => place)
  expect elsewhere.count() == leftover.size - shown.sum(((_, files)) => files.size)
  expect elsewhere_gain.worst + entries.sum(entry => entry.gain().worst)
    == summed.leftover_gain.worst

  for at, entry in entries {
    (place, files) = shown[at]
    kinds = Set.of(files.map(file => file.kind)).keys().filter(kind => model.is_family(kind))
    dated =
      model.dated.filter(file => not listed.has(file.kind) and place_of(file, chosen) == place)
    expect entry.tally.count() == files.size and entry.tally.ages.past == history_of(dated)
    expect entry.tally.sample_paths().all(path => files.any(file => file.path.bytes == path))
    expect entry.lone_count == files.count(file => not model.is_family(file.kind))
    expect entry.lone_growth == verdicts.places.get(place)
    expect entry.family_count == kinds.size
    expect entry.family_gain == gain_of(kinds.filter_map(kind => verdicts.families.get(kind)))
  }
}

test "the places, their entries and the growth are those of a slow model" (
  lots: Lots,
  top: Top,
  is_strict: Bool,
) {
  set_time_limit(120s)
  rarity = if is_strict { 25 } else { 5000 }
  files = make(lots, Clock.now())
  summed = summary.summarize(survey.run("top", rarity).counts, top)
  expect_same(summed, Model.new(files, rarity, Clock.now()))
}

type Serial = Dating where it.together > 1
type Serials = List<(Spot, Serial, Amount)> where 1 <= it.size <= 4
type FewLots = List<Lot> where it.size <= 3

test "so are they where batches come under new names" (
  serials: Serials,
  others: FewLots,
  top: Top,
) {
  set_time_limit(120s)
  dozens = serials.map(((spot, dating, amount)) => Lot { spot, naming: :dozen, dating, amount })
  files = make(dozens + others, Clock.now())
  summed = summary.summarize(survey.run("top").counts, top)
  expect_same(summed, Model.new(files, 5000, Clock.now()))
}

type DaysAgo = Int where -5 <= it <= 40  // a negative number is a day that's still to come

test "so are they as of any day" (lots: Lots, top: Top, is_strict: Bool, days: DaysAgo) {
  set_time_limit(120s)
  rarity = if is_strict { 25 } else { 5000 }
  start = Clock.now().round_down(day) - day * days
  files = make(lots, start + day)
  summed = summary.summarize(survey.run("top", rarity, as_of: time.date(start)).counts, top)
  expect_same(summed, Model.new(files, rarity, start + day))
  expect summed.rows.sum(row => row.tally.ages.later) + summed.leftover.ages.later
    == files.count(file => time.date(file.date(start + day)) > time.date(start))
}

test "wherever recent files lie, the earliest case and the busiest day allow for them" (
  lots: Lots,
) {
  set_time_limit(120s)
  files = make(lots, Clock.now())
  summed = summary.summarize(survey.run("top").counts, top: 10)
  by_day = List.filled_by(14, days => files.count(file => file.days == days))
  expect summed.gain.worst >= by_day.sum() and by_day.max() == summed.busiest_day
}

test "files from the future change no place, verdict or pace" (lots: Lots, skewed: Lots) {
  set_time_limit(120s)
  _ = make(lots, Clock.now())
  before = survey.run("top", rarity: 25).counts
  _ = make(lots + skewed.map(lot => Lot { ..lot, dating: :future }), Clock.now())
  after = survey.run("top", rarity: 25).counts
  expect after.seen == before.seen + skewed.sum(lot => lot.amount.files)
  expect after.past.places == before.past.places
  expect summary.summarize(after, top: 10).gain == summary.summarize(before, top: 10).gain
}
