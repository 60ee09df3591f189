import ./ages { day }
import ./census { Census }
import ./shapes { Shape }
import ./walk { Trail }

const now = Moment.from_seconds(1_800_000_000)

// One file on each day, going back from `newest` days ago.
data Daily { prefix: Str, size: Int, newest: Int }

fn counts_of(families: [Daily]) -> Counts {
  var census = Census.new(families.map(each => shape_of("{each.prefix}0").key))
  for family in families {
    for number in 0..family.size {
      file = shape_of("{family.prefix}{number}")
      census.add(file, now - day * (family.newest + number), now)
    }
  }

  census.finish(rarity: 1000)
}

fn shape_of(name: Str) -> Shape { Shape.of_folder(Trail {}).child(name, is_folder: false) }

fn templates(summary: Summary) -> List<Text> { summary.rows.map(row => row.template.utf8_lossy()) }

test "the largest families are listed, and so is a small one that drives the growth" {
  counts = counts_of([
    Daily { prefix: "live", size: 40, newest: 0 },
    Daily { prefix: "older", size: 60, newest: 500 },
    Daily { prefix: "oldest", size: 90, newest: 900 },
    Daily { prefix: "old", size: 60, newest: 500 },
  ])

  summary = summarize(counts, top: 2)
  expect templates(summary) == ["oldest<n>", "old<n>", "live<n>"]
  expect summary.leftover.count() == 60 and summary.seen == 250
}

test "the growth is the same however many families are listed" {
  var families = List<Daily>()
  names = List.filled_by(12, size => "job{"s".repeat(size)}-")
  for name in names { families.push(Daily { prefix: name, size: 40, newest: 0 }) }
  families.push(Daily { prefix: "session", size: 14, newest: 0 })
  top = each(1, 5, 13)
  summary = summarize(counts_of(families), top)
  expect summary.rows.size == top
  expect summary.gain == Gain { expected: 12 * 28, worst: 12 * 28 + 14 }
}

test "leftovers that are growing count too" {
  few = [Daily { prefix: "few", size: 9, newest: 0 }, Daily { prefix: "old", size: 1, newest: 99 }]
  summary = summarize(counts_of(few), top: 1)
  expect summary.rows.is_empty() and summary.gain == Gain { expected: 9, worst: 9 }
}
