import ./ages { day }
import ./census { Census }
import ./histories { now }
import ./shapes { Shape }
import ./walk { Trail }

// One file on each day, going back from `newest` days ago. A negative age is in the future.
data Daily { prefix: Str, size: Int, newest: Int }

fn counts_of(families: [Daily], rarity: Int = 1000) -> Counts {
  var census = Census.new(families.map(each => shape_of("{each.prefix}0").key), spare: 0)
  for family in families {
    for number in 0..family.size {
      file = shape_of("{family.prefix}{number}")
      census.add(file, now - day * (family.newest + number), Vantage { now })
    }
  }

  census.finish(rarity)
}

fn shape_of(name: Str) -> Shape { Shape.of_folder(Trail {}).child(name, is_folder: false) }

fn templates(summary: Summary) -> List<Text> { summary.rows.map(row => row.template.utf8_lossy()) }

test "the largest families are listed, and so is a small one that drives the growth" {
  counts = counts_of([
    Daily { prefix: "live", size: 40, newest: 0 },
    Daily { prefix: "older", size: 60, newest: 500 },
    Daily { prefix: "oldest", size: 90, newest: 900 },
    Daily { prefix: "old", size: 60, newest: 500 },
  ])

  summary = summarize(counts, top: 2)
  expect templates(summary) == ["oldest<n>", "old<n>", "live<n>"]
  expect summary.leftover.count() == 60 and summary.seen == 250
}

test "the growth is the same however many families are listed" {
  var families = List<Daily>()
  names = List.filled_by(12, size => "job{"s".repeat(size)}-")
  for name in names { families.push(Daily { prefix: name, size: 40, newest: 0 }) }
  families.push(Daily { prefix: "session", size: 14, newest: 0 })
  top = each(1, 5, 13)
  summary = summarize(counts_of(families), top)
  expect summary.rows.size == top
  expect summary.gain == Gain { expected: 12 * 28, worst: 12 * 28 + 14 }
}

test "leftovers that are growing count too" {
  few = [Daily { prefix: "few", size: 9, newest: 0 }, Daily { prefix: "old", size: 1, newest: 99 }]
  summary = summarize(counts_of(few), top: 1)
  expect summary.rows.is_empty() and summary.gain == Gain { expected: 9, worst: 9 }
}

type NameCount = Int where 1 <= it <= 6
type YoungDays = Int where 20 <= it <= 34

test "a young flood is growing if it's most of the account, however many names it uses" (
  names: NameCount,
  days: YoungDays,
) {
  prefixes = ["job", "out", "error", "lock", "state", "log"]
  flood = prefixes[..names].map(prefix => Daily { prefix, size: days, newest: 0 })
  (others, expected) = each((names * days - 1, names * 28), (names * days, 0))
  counts = counts_of(flood + [Daily { prefix: "old", size: others, newest: 400 }])
  expect summarize(counts, top: 10).gain == Gain { expected, worst: names * 28 }
}

test "a small young family beside a flood is still steady" {
  flood = Daily { prefix: "job", size: 30, newest: 0 }
  summary = summarize(counts_of([flood, Daily { prefix: "session", size: 10, newest: 0 }]), top: 10)
  expect summary.rows.map(row => row.growth.finding) == [:taking_over, :turning_over]
}

test "the families of an account that has just been copied in aren't one flood" {
  age = each(3h, day * 3)
  prefixes = ["mail", "order", "photo"]
  var census = Census.new(prefixes.map(prefix => shape_of("{prefix}0").key), spare: 0)
  for prefix in prefixes {
    for number in 0..30 {
      census.add(shape_of("{prefix}{number}"), now - age - 1m * number, Vantage { now })
    }
  }

  expect summarize(census.finish(1000), top: 10).gain.expected == 0
}

fn from_the_future(prefix: Str, size: Int) -> Daily { Daily { prefix, size, newest: -1000 } }

test "files from the future don't hide that a young family is most of the account" {
  young = Daily { prefix: "young", size: 15, newest: 0 }
  summary = summarize(counts_of([young, from_the_future(each("young", "skewed"), 30)]), top: 10)
  expect summary.rows.any(row => row.growth == Growth { finding: :taking_over, pace: 15 })
  expect summary.gain == Gain { expected: 15, worst: 15 }
}

test "a family that files from the future outnumber is still judged alone" {
  live = Daily { prefix: "live", size: 12, newest: 0 }
  old = Daily { prefix: "old", size: 9, newest: 400 }
  summary = summarize(counts_of([live, old, from_the_future("skewed", 40)], rarity: 2), top: 10)
  expect templates(summary) == ["skewed<n>", "live<n>"]
  expect summary.rows[1].growth == Growth { finding: :taking_over, pace: 12 }
}

type Prefix = job | mail | order | photo
type DrawnDaily { prefix: Prefix, size: DailySize, newest: Newest }
type DailySize = Int where 1 <= it <= 14
type Newest = Int where 0 <= it <= 40
type DrawnDailies = List<DrawnDaily> where it.size <= 5
type Rarity = Int where 1 <= it <= 12

test "files from the future change neither a verdict nor the growth" (
  dated: DrawnDailies,
  future: DrawnDailies,
  rarity: Rarity,
) {
  files =
    dated.map(each => Daily { prefix: each.prefix.name, size: each.size, newest: each.newest })
  skewed = future.map(each => from_the_future(each.prefix.name, each.size))
  before = summarize(counts_of(files, rarity), top: 10)
  after = summarize(counts_of(skewed + files, rarity), top: 10)
  expect after.seen == before.seen + future.sum(each => each.size)
  expect after.gain == before.gain and after.busiest_day == before.busiest_day
  expect verdicts(after) == verdicts(before)
}

fn verdicts(summary: Summary) -> Map<List<u8>, Growth> {
  judged = summary.rows.filter(row => row.growth.finding.verdict is not :unknown)
  Map.of(judged, row => (row.template, row.growth))
}
