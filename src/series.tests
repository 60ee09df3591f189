import ./histories { history_of, history_of_ages, on_day }

// A family whose files all came `days` ago.
fn batch(key: Str, size: Int, days: Int) -> DatedFamily {
  DatedFamily { key: copy key.bytes, history: history_of([on_day(days, size)]) }
}

// An album of ten photos at each of these ages.
fn albums(folder: Str, ages: [Int]) -> List<DatedFamily> {
  ages.map(days => batch("{folder}{days}/photo.jpg", 10, days))
}

fn sizes(families: [DatedFamily]) -> List<Int> { find(families).map(each => each.history.count) }

test "a series has batches on four days of the last 128" {
  expect sizes(albums(each("", "albums/"), [30, 61, 91, 127, 400])) == [50]
  expect sizes(albums("albums/", [30, 61, 91, 128, 400])) == []
  expect sizes(albums("albums/", [1, 2, 3]) + albums("albums/more/", [1, 2, 3])) == []
}

test "one more batch doesn't bring back a series that had stopped, but two days of them do" {
  expect sizes(albums("albums/", [1, 14, 15, 16])) == [40]
  expect sizes(albums("albums/", [1, 15, 16, 17])) == []
  expect sizes(albums("albums/", [0, 1, 60, 61])) == [40]
}

test "a series leaves out a batch in another folder, of another kind, or far larger" {
  (other, size) = each(
    (batch("site/photo.jpg", 50, 400), 40),
    (batch("albums/page.php", 50, 400), 40),
    (batch("albums/import/photo.jpg", 101, 0), 40),
    (batch("albums/import/photo.jpg", 100, 0), 140),
  )

  expect sizes(albums("albums/", [1, 2, 3, 4]) + [other]) == [size]
}

test "a family that took a day, or may still be coming, isn't a batch" {
  (newest, oldest, size) =
    each((day * 2, day * 3, 40), (day * 2, day * 3 - 1s, 42), (1h, 2h, 40), (1h, 119m, 42))
  other = DatedFamily { key: "albums/other.jpg", history: history_of_ages([newest, oldest]) }
  expect sizes(albums("albums/", [1, 2, 3, 4]) + [other]) == [size]
}

test "the batches of the four weeks up to the newest share the pace" {
  found = find(albums("albums/", [5, 6, 32, 33, 34]) + [batch("albums/wedding.jpg", 20, 7)])[0]
  expect found.batches.map(each => age_in_days(each.history)) == [32, 33, 34, 5, 6, 7]
  (live, stopped) = (Growth { finding: :series_grows, pace: 10 }, Growth { finding: :silent })
  expect found.shares(Growth { finding: :piling_up, pace: 51 })
    == [live, stopped, stopped, live, live, Growth { ..live, pace: 21 }]
}
