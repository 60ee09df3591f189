// Each folder is given with the number of files that lie directly in it.
fn places_of(folders: [(Str, Size)], total: Int) -> List<Text> {
  loads = folders.map(((folder, count)) => Load { folder: copy folder.bytes, count })
  choose(loads.map(load => load.folder), loads, total).map(key => key.utf8_lossy())
}

test "a place has at least 100 files, and over 1 in 20" {
  expect places_of([("notes/", 100)], total: 1999) == ["notes/"]
  expect places_of([("notes/", 100)], total: 2000) == []
  expect places_of([("notes/", 99)], total: 99) == []
}

test "the top folder is never a place" {
  expect places_of([("", 500), ("notes/", 99)], total: 599) == []
}

test "a folder gets the files below it that no deeper place took" {
  below: List<(Str, Size)> = [("app/editor/", 100), ("app/lamp/", 60), ("app/lamp/red/", 30)]
  expect places_of(below + [("app/", 9)], total: 199) == ["app/editor/"]
  expect places_of(below + [("app/", 10)], total: 200) == ["app/editor/", "app/"]
}

test "a folder doesn't get the files of one whose name starts with its own" {
  expect places_of([("app/", 60), ("apple/", 60)], total: 120) == []
}

test "files belong to the deepest place above them" {
  chosen = ["app/editor/", "app/"].map(key => copy key.bytes)
  expect find(chosen, "app/editor/themes/") == 0 and find(chosen, "app/editor/") == 0
  expect find(chosen, "app/lamp/") == 1 and find(chosen, "apple/") is none
}

test "the candidates are the folders with at least 100 files below them" {
  var candidates = Candidates.new()
  for (folder, count) in [
    ("", 500),
    ("app/lamp/", 99),
    ("app/", 1),
    ("notes/", 99),
    ("site/", 100),
  ] {
    candidates.offer(folder.bytes, count)
  }

  expect candidates.keys().sorted() == ["app/".bytes, "site/".bytes]
  expect not candidates.may_miss_place(799)
}

test "a place's folder is kept however its files are mixed with those of the deepest trails" {
  set_time_limit(120s)
  (first, step) = each((0, 1), (0, 19), (1899, 1))
  var candidates = Candidates.new(), left = 101
  for number in 0..2000 {
    is_noted = number >= first and (number - first) % step == 0 and left > 0
    if is_noted { left -= 1 }
    folder = if is_noted { "notes/" } else { "{number}/{"a/".repeat(24)}" }
    candidates.offer(folder.bytes, 1)
  }

  expect left == 0 and candidates.keys().has("notes/".bytes)
  expect not candidates.may_miss_place(2000)
}
