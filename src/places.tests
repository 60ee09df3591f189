// Each folder is given with the number of files that lie directly in it.
fn places_of(folders: [(Str, Size)], total: Int) -> List<Text> {
  loads = folders.map(((folder, count)) => Load { folder: copy folder.bytes, count })
  choose(loads.map(load => load.folder), loads, total).map(key => key.utf8_lossy())
}

test "a place has at least 100 files, and over 1 in 20" {
  expect places_of([("notes/", 100)], total: 1999) == ["notes/"]
  expect places_of([("notes/", 100)], total: 2000) == []
  expect places_of([("notes/", 99)], total: 99) == []
}

test "the top folder is never a place" {
  expect places_of([("", 500), ("notes/", 99)], total: 599) == []
}

test "a folder gets the files below it that no deeper place took" {
  below: List<(Str, Size)> = [("app/editor/", 100), ("app/lamp/", 60), ("app/lamp/red/", 30)]
  expect places_of(below + [("app/", 9)], total: 199) == ["app/editor/"]
  expect places_of(below + [("app/", 10)], total: 200) == ["app/editor/", "app/"]
}

test "a folder doesn't get the files of one whose name starts with its own" {
  expect places_of([("app/", 60), ("apple/", 60)], total: 120) == []
}

test "files belong to the deepest place above them" {
  chosen = ["app/editor/", "app/"].map(key => copy key.bytes)
  expect find(chosen, "app/editor/themes/") == 0 and find(chosen, "app/editor/") == 0
  expect find(chosen, "app/lamp/") == 1 and find(chosen, "apple/") is none
}
