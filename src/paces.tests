// Draws accounts whose true pace is known, and compares it with the first forecast's. These tests
// know nothing of how a pace is worked out. test/paces.sh has such accounts at their real size.
import clock { FakeClock }
import system { FakeDisk }
import ./fake_files { days_ago, make_file, set_date, worded }
import ./summary
import ./survey

with Fs, Disk, FileInfo, FileControl = FakeDisk.new()

// The fake disk's calls would otherwise take time.
with Clock = FakeClock { frozen: true }

// Its folders are old, so that only files count toward the pace.
fn make_in_old_folders(path: Str, days: Int) {
  make_file(path, days_ago(days))
  for at, byte in path.bytes {
    if byte == '/' { set_date(path[..at], days_ago(400)) }
  }
}

// How a program names the files that it makes in one go.
type Naming =
  | counter
  | words
  | thumbnails
  | album
  | album_at_top
  | album_of_sizes
  | titled_album
  | copies

fn Naming.path(self, batch: Int, file: Int) -> Text {
  title = worded(batch)
  match self {
    :counter => "uploads/{batch}-{file}.jpg"
    :words => "uploads/{title}-{worded(file)}.jpg"
    :thumbnails => "uploads/{title}-{file}x300.jpg"
    :album => "albums/{title}/IMG_{file}.jpg"
    :album_at_top => "{title}/IMG_{file}.jpg"
    :album_of_sizes => "albums/{title}/{if file % 2 == 0 { "full" } else { "small" }}/{file}.jpg"
    :titled_album => "albums/{title}/{title}-{file}.jpg"
    :copies => "backups/{batch}/{worded(file)}.php"
  }
}

fn make_batches(naming: Naming, size: Int, ages: [Int]) {
  for batch, days in ages {
    for file in 0..size { make_in_old_folders(naming.path(batch, file), days) }
  }
}

// In files every four weeks.
fn expected_gain() -> Int {
  summary.summarize(survey.run("top").counts, top: 10).gain.expected
}

fn is_about(found: Int, right: Int) -> Bool { 10 * (found - right).abs() <= right }

table BatchSize | files: Int {
  few           | 9
  enough        | 10
  dozen         | 12
  score         | 20
}

table Rhythm | step: Int {
  daily      | 1
  alternate  | 2
  weekly     | 7
  biweekly   | 14
}

type Life = Int where 43 <= it <= 60
type Silence = Int where 0 <= it <= 13

test "files that keep coming and all stay set the pace, however they're named" (
  naming: Naming,
  size: BatchSize,
  rhythm: Rhythm,
  life: Life,
  silence: Silence,
) {
  set_time_limit(120s)
  ages = List.filled_by(life.ceil_div(rhythm.step), at => silence + at * rhythm.step)
  make_batches(naming, size.files, ages)
  expect is_about(expected_gain(), size.files * 28 / rhythm.step)
}

type YoungLife = Int where 4 <= it <= 34

test "so do those of a young factory that's most of the account" (
  size: BatchSize,
  life: YoungLife,
) {
  set_time_limit(120s)
  make_batches(each(Naming.all), size.files, List.filled_by(life, days => days))
  expect is_about(expected_gain(), size.files * 28)
}

type Stop = Int where 60 <= it <= 130

test "batches that stopped long ago add nothing, however they're named" (
  naming: Naming,
  size: BatchSize,
  rhythm: Rhythm,
  stop: Stop,
) {
  make_batches(naming, size.files, List.filled_by(8, at => stop + at * rhythm.step))
  expect expected_gain() == 0
}

type KeptDays = Int where 1 <= it <= 14

test "nor does a cache that's cleaned up, beside an old site" (naming: Naming, kept: KeptDays) {
  set_time_limit(120s)
  for page in 0..200 + 20 * kept { make_in_old_folders("site/page{page}.php", 400) }

  // These would be lone files that are judged with the old folders, and so never seem cleaned up.
  if (naming is :words and kept < 5) or (naming is :copies and kept < 10) { return }
  make_batches(naming, 20, List.filled_by(kept, days => days))
  expect expected_gain() == 0
}
