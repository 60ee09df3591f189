import file_details
import system { FakeDisk }
import ./ages { day }

with Fs, Disk, FileInfo, FileControl = FakeDisk.new()

test fills {
  :after_days(0)      => "would fill within a day"
  :after_days(1)      => "would fill in 1 day"
  :after_days(36_525) => "would fill in 36,525 days"
  :after_days(36_526) => "would last over a century"
}

type Prefix = job | mail | order | photo
type Batch { prefix: Prefix, size: BatchSize, newest: Newest, step: Step }
type BatchSize = Int where 1 <= it <= 14
type Newest = Int where -20 <= it <= 50  // a negative age is in the future
type Step = Int where 0 <= it <= 4
type Batches = List<Batch> where 1 <= it.size <= 5
type Top = Int where 1 <= it <= 4
type Room = Int where 1 <= it <= 1000

// Returns each file's age in days.
fn make(batches: [Batch]) -> List<Int> {
  var made = List<Int>()
  for batch in batches {
    for number in 0..batch.size {
      days = batch.newest + number * batch.step
      name = "{batch.prefix.name}-{made.size}"
      Fs.files["top/{name}"] = []
      time = system.FileTime.of(Clock.now() - day * days)
      file_details.set_times("top/{name}", time, time)
      made.push(days)
    }
  }

  made
}

test "the printed counts add up to the files in the account" (batches: Batches, top: Top) {
  files = make(batches).size
  var counts = List<Int>()
  for line in text(survey.run("top"), top, none).lines() {
    if line.words().list() is [count, share, ..] and share.ends_with("%") {
      counts.push(count.to_int() else panic("a heading starts with a count"))
    }
  }

  expect counts.pop() == files and counts.sum() == files
}

test "the earliest forecast allows for every file of the last two weeks" (
  batches: Batches,
  top: Top,
  room: Room,
) {
  made = make(batches)
  recent = made.count(days => 0 <= days < 14)
  if recent == 0 { return }

  report = text(survey.run("top"), top, made.size + room)
  if report.ends_with("would fill within a day.\n") { return }
  words = report.replace(",", "").words().list().last_items(3).map(word => copy word)
  expect words[0] == "in" and words[1].to_int() is some(days) and days * recent <= room * 28
}

type Zeros = Int where 0 <= it <= 9

test "no forecast ends as the one before it does" (batches: Batches, zeros: Zeros) {
  _ = make(batches)
  report = text(survey.run("top"), 10, 10.pow(zeros))
  endings = report.lines().filter_map(line => line.cut_text(" would ").1)
  for at in 1..endings.size { expect endings[at] != endings[at - 1] }
}

test "a top folder that can't be listed is named" {
  Fs.files["top/a"] = []
  FileInfo.read_names.answer_next(:failed(:denied))
  expect text(survey.run("top"), 10, none)
    .contains("Couldn't read: 1 folder\n  ./: access is denied\nThe survey is incomplete")
}
