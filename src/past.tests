import ./histories { Run, history_of, on_day }

// `size` files at each age from `newest` to `oldest` days.
fn daily(folder: Str, size: Int, newest: Int, oldest: Int) -> DatedPile {
  DatedPile {
    folder: copy folder.bytes,
    history: history_of([Run { size, newest, oldest: oldest + 1 }]),
  }
}

fn ancient(folder: Str, size: Int) -> DatedPile { daily(folder, size, 400, 400) }

// The same files, as a family in the pile's folder.
fn DatedPile.named(self, name: Str) -> DatedFamily {
  DatedFamily { key: concat([@folder, name]), history: @history }
}

fn findings(dated: Past) -> List<(Text, growth.Finding?)> {
  dated.places.map(place => (place.folder.utf8_lossy(), dated.judge_lone(place)?.finding))
}

fn folders(dated: Past) -> List<Text> { dated.places.map(place => place.folder.utf8_lossy()) }

test "a cache that's cleaned weekly isn't judged with the old site beside it" {
  dated = Past.of([], [ancient("", 2), ancient("site/", 600), daily("cache/", 50, 0, 6)], 5000)
  expect findings(dated) == [("cache/", :turning_over), ("site/", :silent)]
  expect dated.pool == ancient("", 2).history
}

test "a place's old files are pooled if they're under 1 in 100 of its lone files" {
  (young, age, pooled) = each((100, 35, 1), (100, 400, 1), (99, 35, 0), (100, 34, 0))
  cache = DatedPile { folder: "cache/", history: history_of([on_day(0, young), on_day(age, 1)]) }
  dated = Past.of([], [cache], 5000)
  expect dated.pool.count == pooled and dated.places[0].lone?.count == young + 1 - pooled
}

test "a family is left aside if it has over 1 in 20 of the files" {
  (others, is_place) = each((1899, false), (1900, true))
  dated = Past.of(
    [ancient("site/", 100).named("page")],
    [ancient("", others - 1), ancient("site/", 1)],
    5000,
  )
  expect folders(dated).has("site/") == is_place
}

test "a family that isn't judged is never left aside, and goes with the lone files" {
  dated = Past.of([daily("notes/", 9, 0, 0).named("note")], [daily("notes/", 91, 0, 0)], 5000)
  expect folders(dated) == ["notes/"] and dated.places[0].lone?.count == 100
}

test "a place's lone files are pooled if they're too few for a family" {
  (lone, finding, pooled) = each((10, some(growth.Finding.silent), 0), (9, none, 9))
  families = [
    ancient("", 1000).named("page"),
    ancient("mail/", 50).named("read"),
    ancient("mail/", 50).named("sent"),
  ]
  dated = Past.of(families, [ancient("mail/", lone)], 5000)
  expect findings(dated) == [("mail/", finding)] and dated.pool.count == pooled
}

test "a young place counts young families and places toward half the account" {
  (pages, jobs) = (daily("pages/", 15, 0, 19), daily("jobs/", 15, 0, 19))
  expect findings(Past.of([], [ancient("", 599), pages, jobs], 5000))
    == [("pages/", :taking_over), ("jobs/", :taking_over)]
  expect findings(Past.of([], [ancient("", 600), pages, jobs], 5000))
    == [("pages/", :turning_over), ("jobs/", :turning_over)]

  // A family keeps the verdict that it has without places.
  family = jobs.named("job")
  dated = Past.of([family], [ancient("", 599), pages], 5000)
  expect findings(dated) == [("pages/", :taking_over)]
  expect dated.judge(family).finding == :turning_over
}
