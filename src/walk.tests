import system { FakeDisk }
import time
import ./fake_files { set_date }

with Fs, Disk, FileInfo, FileControl = FakeDisk.new()

fn make(paths: [Str]) {
  for path in paths { Fs.files["top/{path}"] = [] }
}

data Walked { paths: List<Text>, files: List<File>, omissions: Omissions }

fn walked(detail: Detail = :dates) -> Walked {
  var paths = List<Text>(), files = List<File>()
  omissions = walk(
    "top",
    detail,
    (trail, batch) => for file in batch {
      path = (trail.names + [file.name]).map(name => name.utf8_lossy()).join("/")
      paths.push(if file.is_folder { "{path}/" } else { path })
      files.push(file)
    },
  )

  Walked { paths: paths.sorted(), files, omissions }
}

test "every file and folder is visited once" {
  make(["a", "b/c", "b/d/e", "f/g"])
  result = walked(each(Detail.all))
  expect result.paths == ["a", "b/", "b/c", "b/d/", "b/d/e", "f/", "f/g"]
  expect result.omissions == Omissions {}
}

test "a folder with more subfolders than may wait is read to its end" {
  set_time_limit(120s)
  for number in 0..1100 { Fs.files["top/{number}/file"] = [] }
  paths = walked(:names).paths
  expect paths.size == 2200 and Set.of(paths).size == 2200
}

test "a link is counted, and not followed" {
  make(["a"])
  Fs.files["outside/secret"] = []
  file_details.make_symlink("../outside", "top/out")
  file_details.make_symlink(".", "top/loop")
  expect walked(each(Detail.all)).paths == ["a", "loop", "out"]
}

test "a mounted disk is noted, and not entered" {
  make(["a", "disk/b"])
  Fs.mount("top/disk")
  result = walked()
  expect result.paths == ["a", "disk/"]
  expect result.omissions.mounts.count == 1 and result.omissions.unreadable.count == 0
}

test "a folder that can't be read is counted and noted, and the walk goes on" {
  make(["a/b", "locked/c", "z/d"])
  file_details.chmod("top/locked", 0)
  result = walked()
  expect result.paths == ["a/", "a/b", "locked/", "z/", "z/d"]
  expect result.omissions.unreadable.examples
    == [Gap { trail: Trail {}.below("locked"), cause: :unreadable(:denied) }]
}

test "a file that vanishes isn't counted, and one that can't be examined has no date" {
  make(["a"])
  FileInfo.stat.answer_next(:failed(:missing))
  expect walked().files == []
  FileInfo.stat.answer_next(:failed(:other))
  expect walked().files == [File { name: "a" }]
}

test "a listing that doesn't say what a name is still leads into a folder" {
  make(["a/b"])
  FileInfo.read_names.answer_next(:ok([unix.Entry { name: "a", kind: :unknown }]))
  FileInfo.read_names.answer_next(:ok([]))
  expect walked(:names).paths == ["a/", "a/b"]
}

test "a file comes with its date, and says if it has other names" {
  make(["a"])
  set_date("a", Moment.from_seconds(1000))
  expect walked().files == [File { name: "a", date: Moment.from_seconds(1000) }]
  file_details.make_hard_link("top/a", "top/b")
  expect walked().files.count(file => file.is_hard_linked) == 2
}

test "a folder has the earlier of its dates, unless it's dated in the future" {
  now = Clock.now()
  expect folder_date(modified: now, created: now - 5h) == now - 5h
  expect folder_date(modified: now - 9h, created: now - 5h) == now - 9h
  expect folder_date(modified: now + 1h, created: now - 5h) == now + 1h
}

test "a creation time that was never set isn't a folder's date" {
  now = Clock.now()
  expect folder_date(modified: now, created: Moment.epoch()) == now
}

// How a folder's name may be made from a date, and whether that makes it a copy from that day.
table Naming   | format: Str           | is_copy: Bool {
  dashes       | "Y-M-D"               | true
  underscores  | "site_Y_M_D"          | true
  dots         | "Y.M.D.old"           | true
  compact      | "dbYMD"               | true
  with_hour    | "YMD23"               | true
  with_seconds | "YMD235959"           | true
  timestamp    | "YMDT1200Z"           | true
  after_older  | "2001-01-01 to Y-M-D" | true
  before_older | "YMD-20010101"        | true
  with_future  | "2099-01-01_Y-M-D"    | true
  day_first    | "D-M-Y"               | false
  spaces       | "Y M D"               | false
  month_only   | "Y-M"                 | false
  no_such_day  | "Y-02-30"             | false
  in_a_number  | "7YMD"                | false
  no_such_time | "YMD2460"             | false
  too_long     | "Y-M-D7"              | false
}

type DaysAgo = Int where -3 <= it <= 60  // a negative age is in the future
type Named { naming: Naming, days: DaysAgo }
type Nesting = List<Named> where it.size <= 4

fn Named.date(self) -> time.Date { time.date(Clock.now() - 24h * @days) }

fn Named.name(self) -> Text {
  date = @date()
  @naming.format
    .replace("Y", "{date.year}")
    .replace("M", date.month.zero_pad(2))
    .replace("D", date.day.zero_pad(2))
}

test "nothing is older than the copies that it's in, and nothing else is redated" (
  folders: Nesting,
  file: Named,
  age: DaysAgo,
  is_deep: Bool,
) {
  // Folders this far down are left out of a trail.
  start = if is_deep { "{"x".repeat(200)}/".repeat(3) } else { "" }
  make(["{start}{folders.map(folder => "{folder.name()}/").join("")}{file.name()}"])

  modified = Clock.now() - 24h * age
  var path = start, date = modified, expected = List<Moment?>()
  for folder in folders {
    path.add("{folder.name()}/")
    set_date(path, modified)
    if folder.naming.is_copy and folder.days >= 0 { date = max(date, folder.date().start_of_day()) }
    expected.push(date)
  }

  set_date(path + file.name(), modified)
  expected.push(date)
  expect walked().files.last_items(expected.size).map(each => each.date) == expected
}

test "a file in a copy has no date if it can't be examined" {
  make(["2020-01-05/a"])
  Fs.denied = ["top/2020-01-05/a"]
  expect walked().files.last() == File { name: "a" }
}

test "a date in the top folder's own path is ignored" {
  make(["2020-01-05/2020-01-06/a"])
  set_date("2020-01-05/2020-01-06/a", Moment.from_seconds(1000))
  var met = List<File>()
  _ = walk("top/2020-01-05/2020-01-06", :dates, (_, batch) => met.extend(batch))
  expect met == [File { name: "a", date: Moment.from_seconds(1000) }]
}

test "a trail stops growing in a deep tree" {
  make(["{"d/".repeat(40)}file"])
  var deepest = Trail {}
  _ = walk("top", :names, (trail, batch) => if batch.any(file => not file.is_folder) {
    deepest = trail
  })

  expect deepest.is_cut and deepest.names.size == 24
}

test "long names cut a trail sooner, and it stays cut" {
  long = "x".repeat(250)
  expect not Trail {}.below(long).below(long).is_cut
  expect Trail {}.below(long).below("a").below(long).below("b")
    == Trail { names: [long.bytes, "a"], is_cut: true }
}

test "a bind mount on the same disk isn't entered either" {
  make(["bound/a"])
  FileInfo.id_of.answer_next(:ok(unix.FileIdentity { mount: 1, created: none }))
  FileInfo.id_of.answer_next(:ok(unix.FileIdentity { mount: 2, created: none }))
  result = walked()
  expect result.paths == ["bound/"] and result.omissions.mounts.count == 1
}

test "a busy old folder is dated by its creation" {
  make(["shard/a"])
  FileInfo.id_of.answer_next(:ok(unix.FileIdentity { mount: 1, created: none }))
  for _ in 0..2 {
    FileInfo.id_of.answer_next(:ok(unix.FileIdentity { mount: 1, created: 5_000_000_000 }))
  }

  expect walked().files[0] == File { name: "shard", is_folder: true, date: Moment.from_seconds(5) }
}

test "a folder whose mount can't be read is a gap, and doesn't pass for a mount point" {
  make(["unsure/a"])
  FileInfo.id_of.answer_next(:ok(unix.FileIdentity { mount: 1, created: none }))
  FileInfo.id_of.answer_next(:failed(:other))
  result = walked()
  expect result.paths == ["unsure/"] and result.omissions.mounts.count == 0
  expect result.omissions.unreadable.examples
    == [Gap { trail: Trail {}.below("unsure"), cause: :unreadable(:other) }]
}

test "the walk doesn't start if the top folder's mount can't be read" {
  make(["a/b"])
  FileInfo.id_of.answer_next(:failed(:other))
  expect walked() fails io.Error { reason: :other, .. }
}

test "a folder that vanishes before it's entered is no gap" {
  make(["gone/a"])
  FileInfo.stat.answer_next(:failed(:missing))
  result = walked()
  expect result.paths == [] and result.omissions == Omissions {}
}

test "a name that's swapped during the walk never leads out of the account" {
  make(["a/b", "a/c/d"])
  Fs.simulate_swap_attack("top", each(0..36))
  detail = each(Detail.all)
  _ = walked(detail) catch io.Error { path: "top", .. } { return }

  // The disk itself fails the test if a link is followed.
  expect Fs.open_count() == 0
}
