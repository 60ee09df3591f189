import clock { FakeClock }
import system { FakeDisk }
import ./ages { day }
import ./fake_files { days_ago, make_file, set_date, worded }

with Fs, Disk, FileInfo, FileControl = FakeDisk.new()

test fills {
  :after_days(0)      => "would fill within a day"
  :after_days(1)      => "would fill in 1 day"
  :after_days(36_525) => "would fill in 36,525 days"
  :after_days(36_526) => "would last over a century"
}

type Prefix = job | mail | order | photo

// Numbered files that are `step` days apart, going back from the newest.
type Sequence { prefix: Prefix, size: SequenceSize, newest: Newest, step: Step }
type SequenceSize = Int where 1 <= it <= 14
type Newest = Int where -20 <= it <= 50  // a negative age is in the future
type Step = Int where 0 <= it <= 4
type Sequences = List<Sequence> where 1 <= it.size <= 5
type Top = Int where 1 <= it <= 4
type Room = Int where 1 <= it <= 1000

// Returns each file's age in days.
fn make(sequences: [Sequence]) -> List<Int> {
  var made = List<Int>()
  for sequence in sequences {
    for number in 0..sequence.size {
      days = sequence.newest + number * sequence.step
      make_file("{sequence.prefix.name}-{made.size}", Clock.now() - day * days)
      made.push(days)
    }
  }

  made
}

test "the printed counts add up to the files in the account" (sequences: Sequences, top: Top) {
  files = make(sequences).size
  var counts = List<Int>()
  for line in text(survey.run("top"), top, none).lines() {
    if line.words().list() is [count, share, ..] and share.ends_with("%") {
      counts.push(count.to_int() else panic("a heading starts with a count"))
    }
  }

  expect counts.pop() == files and counts.sum() == files
}

test "the earliest forecast allows for every file of the last two weeks" (
  sequences: Sequences,
  top: Top,
  room: Room,
) {
  made = make(sequences)
  recent = made.count(days => 0 <= days < 14)
  if recent == 0 { return }

  report = text(survey.run("top"), top, made.size + room)
  expect report.lines().last_where(line => not line.contains("busiest")) is some(earliest)
    and promised_days(earliest) * recent <= room * 28
}

test "without a limit, the last pace allows for every recent file, and no pace is said twice" (
  sequences: Sequences,
  top: Top,
) {
  recent = make(sequences).count(days => 0 <= days < 14)
  lines = outlook(summary.summarize(survey.run("top").counts, top), none)
  paces = lines.filter_map(line => line.cut_text(" gains ").1).map(pace => most_in_four_weeks(pace))
  expect (paces.last() else 0) >= recent
  for at in 1..paces.size { expect paces[at] > paces[at - 1] }
}

test "without a limit, an earliest case that's higher but reads the same is left out" {
  daily = List.filled_by(3, at => Sequence { prefix: :job, size: 14, newest: 14 * at, step: 1 })
  _ = make(daily + [Sequence { prefix: :mail, size: 1, newest: 0, step: 0 }])
  summed = summary.summarize(survey.run("top").counts, 10)
  expect summed.gain == Gain { expected: 28, worst: 29 }
  expect outlook(summed, none) is ["The account gains 1 file a day.", _hint]
}

// A daily pace is rounded to the nearest file.
fn most_in_four_weeks(pace: Str) -> Int {
  files = pace.cut(' ').0.to_int() else panic("a pace starts with a number")
  if pace.ends_with("a day.") { files * 28 + 13 } else { files }
}

// Files that came on one day, under any mix of names.
type Burst { days: BurstAge, shares: Shares }
type BurstAge = Int where -1 <= it <= 15
type Shares = List<(Prefix, SequenceSize)> where 2 <= it.size <= 5

// The same burst came seven weeks ago too, so it doesn't set any family's pace.
fn Burst.sequences(self) -> List<Sequence> {
  @shares.flat_map(((prefix, size)) => {
    sequence = Sequence { prefix, size, newest: @days, step: 0 }
    [sequence, Sequence { ..sequence, newest: 49 }]
  })
}

fn promised_days(forecast_line: Str) -> Int {
  if forecast_line.ends_with("would fill within a day.") { return 0 }
  ending = forecast_line.cut_text("would fill in ").1 else panic("it gives no number of days")
  ending.cut(' ').0.replace(",", "").to_int() else panic("days are a number")
}

test "the last forecast goes at no less than half the pace of any busy recent day" (
  sequences: Sequences,
  burst: Burst,
  top: Top,
  room: Room,
) {
  made = make(sequences + burst.sequences())
  busiest = List.filled_by(14, age => made.count(days => days == age)).max() else 0
  report = text(survey.run("top"), top, made.size + room)
  last = report.lines().last() else panic("a report has lines")
  if busiest >= 20 { expect promised_days(last) * busiest <= 2 * room }

  // The day that it names is a real one, and has no file from the future.
  if report.contains("busiest") {
    expect last.starts_with("At the pace of its busiest recent day, {busiest} files, it ")
    expect busiest >= 20 and promised_days(last) == room / busiest
  }
}

test "the busiest day is one of the last 14, and has only files that are dated in the past" {
  (days, is_named) = each((-1, false), (0, true), (13, true), (14, false))
  _ = make(Burst { days, shares: [(:job, 14), (:mail, 6)] }.sequences())
  expect text(survey.run("top"), 10, 140)
      .ends_with("busiest recent day, 20 files, it would fill in 5 days.\n")
    == is_named
}

type Zeros = Int where 0 <= it <= 9

test "no forecast ends as the one before it does" (
  sequences: Sequences,
  burst: Burst?,
  zeros: Zeros,
) {
  _ = make(sequences + (burst?.sequences() else []))
  report = text(survey.run("top"), 10, 10.pow(zeros))
  endings = report.lines().filter_map(line => line.cut_text(" would ").1)
  for at in 1..endings.size { expect endings[at] != endings[at - 1] }
}

test "a top folder that can't be listed is named" {
  Fs.files["top/a"] = []
  FileInfo.read_names.answer_next(:failed(:denied))
  expect text(survey.run("top"), 10, none)
    .contains("Couldn't read: 1 folder\n  ./: access is denied\nThe survey is incomplete")
}

// The lines between the files seen and the forecast, without the samples.
fn section(top: Int) -> List<Text> {
  (_, rest) = text(survey.run("top"), top, none).cut_text("counting folders and links\n\n")
  (lines, _) = (rest else panic("it gives the files seen")).cut_text("The account ")
  lines.lines().filter(line => not line.contains("e.g.")).map(line => "{line}")
}

test "a place's entry has its lone files and its smaller families, and the rest is elsewhere" {
  for number in 0..150 { make_file("page{number}.html", days_ago(400)) }
  for number in 0..120 { make_file("cache/{worded(number)}", days_ago(number / 2)) }
  for number in 0..10 { make_file("cache/job{number}.out", days_ago(20 * number)) }
  make_file("cache/skewed", days_ago(-9))
  set_date("cache", days_ago(400))
  expect section(top: 1) == [
    "Where the leftover is:",
    "",
    "131  46.5%  cache/",
    "            121 lone files, growing unchecked, by 2 files a day: old files stay while new ones arrive",
    "            10 files in 1 smaller family, gaining 2 files in four weeks",
    "            newest 60 minutes old, oldest 180 days, 1 dated in the future",
    "",
    "  1   0.4%  elsewhere",
    "            smaller families and lone files",
    "            newest 400 days old, oldest 400 days",
    "",
  ]
}

test "an entry leaves out the lone files if it has none, and their verdict if they're few" {
  lone = each(0, 1)
  for number in 0..100 { make_file("page{number}.html", days_ago(400)) }
  for number in 0..100 {
    make_file("mail/{worded(number / 10)}.{number}", days_ago(400))
  }

  for number in 0..lone { make_file("mail/{worded(number)}", days_ago(400)) }
  lines = section(top: 1).map(line => line.trim_start())
  expect lines[3..4 + lone]
    == List.filled(lone, "1 lone file") + ["100 files in 10 smaller families"]
  expect lines[4 + lone].starts_with("newest")

  // With one more family listed, it has under 100 files.
  expect section(top: 2) == []
}

test "a place's path can't forge a line" {
  for number in 0..100 { make_file("notes\n\\/{worded(number)}", days_ago(400)) }
  expect section(top: 10)[2] == `100  99.0%  notes\x0a\\/`
}

test "a place's entry and the leftover note their files from later days too" {
  for number in 0..103 {
    make_file("cache/{worded(number)}", days_ago(if number < 100 { 30 } else { 2 }))
  }

  make_file("readme", days_ago(2))
  set_date("cache", days_ago(400))
  date = time.date(Clock.now() - day * 10)
  notes = text(survey.run("top", as_of: date), 10, none)
    .lines()
    .filter_map(line => line.cut_text(" days, ").1)
  expect notes == ["4 dated after {date}", "3 dated after {date}", "1 dated after {date}"]
}

type DaysLater = Int where 0 <= it <= 400

test "with no later files, the report is the one that the end of that day would have had" (
  sequences: Sequences,
  burst: Burst,
  top: Top,
  room: Room,
  days: DaysLater,
) with Clock = FakeClock { frozen: true } {
  date = time.date(Clock.now())
  Clock.ms = (date.start_of_day() + day).ms()
  dated = (sequences + burst.sequences()).map(sequence => Sequence {
    ..sequence,
    newest: max(sequence.newest, 1),
  })

  limit = make(dated).size + room
  on_the_day = text(survey.run("top"), top, limit)

  Clock.ms += (day * days).ms()
  expect text(survey.run("top", as_of: date), top, limit) == "Judged as of {date}.\n\n{on_the_day}"
}

test "no day changes the number of files seen" (
  sequences: Sequences,
  days: Newest,
  any_day: time.Date,
) {
  files = make(sequences).size
  for date in [time.date(Clock.now() - day * days), any_day] {
    expect text(survey.run("top", as_of: date), 10, none).contains("\n{files} 100.0%  files seen")
  }
}
