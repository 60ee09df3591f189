import io
import system { FakeDisk, FsError }
import time
import unix
import ./ages { day }
import ./fake_files { make_file }
import ./forecast { Gain }
import ./summary

with Fs, Disk, FileInfo, FileControl = FakeDisk.new()

table Maker | prefix: Str | suffix: Str {
  jobs      | "job"       | ".txt"
  logs      | "job"       | ".log"
  mail      | "message-"  | ""
  orders    | "order_"    | ".pdf"
  pictures  | "photo "    | ".png"
}

// Some files from one maker.
type Output { maker: Maker, size: OutputSize }
type OutputSize = Int where 1 <= it <= 14
type Outputs = List<Output> where it.size <= 8
type Rarity = Int where 1 <= it <= 7

test "it finds the same families as counting every name would" (outputs: Outputs, rarity: Rarity) {
  Fs.files["top/alone"] = []
  var seen = 1, by_template = Map<Text, Int>()
  for output in outputs {
    for _ in 0..output.size {
      Fs.files["top/{output.maker.prefix}{seen}{output.maker.suffix}"] = []
      by_template.increment("{output.maker.prefix}<n>{output.maker.suffix}")
      seen += 1
    }
  }

  by_template.retain((_, count) => count >= 10 and count * rarity > seen)
  counts = run("top", rarity).counts
  found =
    Map.of(counts.families, family => (family.template.bytes().utf8_lossy(), family.tally.count()))
  expect found == by_template
  expect counts.seen == seen and counts.leftover.count() == seen - by_template.values().sum()
}

test "a family may be spread over folders, which are a family too" {
  for number in 160..180 { Fs.files["top/cache/{number.hex(2)}/page{number}"] = [] }
  counts = run("top").counts
  expect counts.families.map(family => family.template.bytes().utf8_lossy()).sorted()
    == ["cache/<hex>/", "cache/<hex>/page<n>"]
  expect counts.seen == 41 and counts.leftover.sample_paths() == ["cache/".bytes]
}

test "lone files are counted under the deepest large folder above them" {
  for number in 0..100 {
    Fs.files["top/up/{2024 + number % 2}/lone{"_".repeat(number)}"] = []
  }

  for name in ["up/2024/few/note", "up/readme", "other/readme"] { Fs.files["top/{name}"] = [] }
  for number in 0..9 { Fs.files["top/up/2025/job{number}"] = [] }
  counts = run("top").counts
  piles = Map.of(
    counts.piles,
    pile => ((pile.template?.bytes() else []).utf8_lossy(), pile.tally.count()),
  )
  expect piles == Map.of_pairs([("", 3), ("up/", 3), ("up/<n>/", 111)])
  expect counts.leftover.count() == 117
}

test "the samples are the same whatever the order of the listing" {
  for number in 0..30 { Fs.files["up/job{number}"] = [] }
  for number in reverse 0..30 { Fs.files["down/job{number}"] = [] }
  samples = run("up").counts.families[0].tally.sample_paths()
  expect samples.size == 3 and samples == run("down").counts.families[0].tally.sample_paths()
}

test "whichever call fails, a survey that says it's complete has seen and dated every file" {
  for number in 0..4 { Fs.files["top/folder{number % 2}/job{number}"] = [] }
  expect run("top").counts.seen == 6

  Fs.failing_calls = [each(0..50)]
  found = run("top") catch io.Error { path: "top", .. } { return }
  dated = found.counts.leftover.ages.past.count
  expect found.is_complete() == (found.counts.seen == 6 and dated == 6)
    // It failed to confirm a folder's end.
    or (dated == 6 and found.omissions.unreadable.count == 1)
}

fn make(name: Str, age: Duration) { make_file(name, Clock.now() - age) }

// No two of these names are in one family.
fn make_lone_files(first: Int, count: Int, age: Duration) {
  for number in first..first + count { make("lone{"_".repeat(number)}", age) }
}

fn gain_of(rarity: Rarity) -> Gain { summary.summarize(run("top", rarity).counts, top: 10).gain }

test "a flood of names from the future doesn't crowd out a family that's growing" {
  (before, after) = each((0, 60), (30, 30), (60, 0))
  make_lone_files(0, before, -day)
  for number in 0..12 { make("job{number}", day * number) }
  make_lone_files(before, after, -day)
  make_lone_files(100, 3, day * 400)
  summed = summary.summarize(run("top", rarity: 2).counts, top: 10)
  expect summed.rows.map(row => (row.template.utf8_lossy(), row.tally.count(), row.growth.finding))
    == [("job<n>", 12, :taking_over)]
  expect summed.seen == 75
}

test "nor does one from after the day that's judged" {
  (before, after) = each((0, 60), (30, 30), (60, 0))
  make_lone_files(0, before, day)
  for number in 0..12 { make("job{number}", day * (30 + number)) }
  make_lone_files(before, after, day)
  make_lone_files(100, 3, day * 400)
  found = run("top", rarity: 2, as_of: time.date(Clock.now() - day * 30))
  summed = summary.summarize(found.counts, top: 10)
  expect summed.rows.map(row => (row.template.utf8_lossy(), row.tally.count(), row.growth.finding))
    == [("job<n>", 12, :taking_over)]
  expect summed.seen == 75 and summed.leftover.ages.later == 60
}

type Dated { output: Output, newest: Newest }
type Newest = Int where 0 <= it <= 40
type FewDated = List<Dated> where it.size <= 4
type FloodSize = Int where 0 <= it <= 60

test "files from the future leave the growth as it was, whatever their names" (
  dated: FewDated,
  future: FewDated,
  flood: FloodSize,
  rarity: Rarity,
) {
  make("alone", day * 400)
  make_outputs(dated, 0s)
  before = gain_of(rarity)
  make_outputs(future, -day * 365)
  make_lone_files(0, flood, -day)
  expect gain_of(rarity) == before
}

// Each output has a file a day, going back from its newest.
fn make_outputs(outputs: [Dated], shift: Duration) {
  for each in outputs {
    Output { maker, size } = each.output
    for days in each.newest..each.newest + size {
      make("{maker.prefix}{Fs.files.size}{maker.suffix}", day * days + shift)
    }
  }
}

test "an account with no files from the future is walked only twice" {
  make_lone_files(0, 60, day)
  _ = run("top", rarity: 2)
  expect FileInfo.read_names.calls.count(call => call.args.start) == 2
}

test "whichever call fails, a survey that says it's complete has found the family" {
  for number in 0..10 { Fs.files["top/queue/job{number}"] = [] }
  Fs.failing_calls = [each(0..40)]
  found = run("top") catch io.Error { path: "top", .. } { return }
  expect found.counts.families.map(family => family.tally.count()) == [10]
    or not found.is_complete()
}

test "a folder that only the first walk couldn't read is reported" {
  for number in 0..10 { Fs.files["top/job{number}"] = [] }
  FileInfo.read_names.answer_next(:failed(:other))
  found = run("top")
  expect found.counts.seen == 10 and found.omissions.unreadable.count == 1
}

// The next walk lists the whole top folder, and then meets `failure` in place of its end.
fn end_next_walk_with(failure: FsError?) {
  names = Fs.files.keys().map(path => copy path.trim_prefix("top/").bytes)
  FileInfo.read_names.answer_next(:ok(names.map(name => unix.Entry { name, kind: :file })))
  FileInfo.read_names.answer_next(if failure is some(reason) { :failed(reason) } else { :ok([]) })
}

fn failures(found: Survey) -> List<FsError> {
  found.omissions.unreadable.examples.filter_map(gap => if gap.cause is :unreadable(reason) {
    reason
  } else {
    none
  })
}

test "it names the gaps of the latest count that had any, or else of the first walk that did" {
  make_lone_files(0, 20, -day)
  (first, counted) = (each(some(FsError.denied), none), each(some(FsError.busy), none))
  (third, recounted) = (each(some(FsError.full), none), each(some(FsError.other), none))
  for failure in [first, counted, third, recounted] { end_next_walk_with(failure) }
  expect failures(run("top", rarity: 2))
    == [recounted, counted, first, third].filter_map(failure => failure).first_items(1)
}

test "if it starts over, it names the first try's gaps only if the second has none" {
  for number in 0..20 { Fs.files["top/job{number}"] = [] }
  FileInfo.read_names.answer_next(:failed(:denied))
  again = each(some(FsError.other), none)
  for failure in [none, again, none] { end_next_walk_with(failure) }
  expect failures(run("top")) == [again else :denied]
}

test "an account that holds still is never said to have changed" (
  outputs: Outputs,
  flood: FloodSize,
  rarity: Rarity,
) {
  make("alone", day)
  make_outputs(outputs.map(output => Dated { output, newest: 0 }), 0s)
  make_lone_files(0, flood, -day)
  expect run("top", rarity).mismatch is none
}

test "nor is one whose reads keep failing" {
  for number in 0..20 { Fs.files["top/job{number}"] = [] }
  Fs.failing_calls = [3, each(20..40)]
  found = run("top") catch io.Error { path: "top", .. } { return }
  expect found.mismatch != :account_changed and not found.is_complete()
}
