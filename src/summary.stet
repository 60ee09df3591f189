// Chooses the families to report, and adds up their growth.
import ./ages { Vantage, is_too_late }
import ./breakdown { Breakdown }
import ./census { Census, Counts, Family }
import ./forecast { Gain }
import ./growth { Growth }
import ./past { Past }
import ./shapes { Shape }
import ./shortlist { Key }
import ./tally { Tally }

pub data Row { template: List<u8>, folder: Key, tally: Tally, growth: Growth }

pub type Summary {
  pub readonly seen: Size,
  pub readonly rows: List<Row>,
  pub readonly leftover: Tally,  // everything that isn't in a row
  pub readonly leftover_gain: Gain,
  pub readonly breakdown: Breakdown,  // of the leftover
  pub readonly gain: Gain,            // of the whole account
  pub readonly busiest_day: Size,     // its files from the busiest recent day
}
  claim @rows.sum(row => row.tally.count()) + @leftover.count() == @seen
  claim @rows.sum(row => Gain.of(row.growth).expected) + @leftover_gain.expected == @gain.expected
  claim @rows.sum(row => row.growth.pace) + @leftover_gain.worst == @gain.worst
  claim @breakdown.count() == @leftover.count()
  claim @breakdown.expected_gain() == @leftover_gain.expected

// Lists the `top` largest families, and any other that has a tenth of the account's growth.
pub fn summarize(counts: Counts, top: Int) -> Summary {
  claim result.seen == counts.seen

  // A family is left out only if there are `top` rows that are at least as large.
  claim every family in counts.families {
    result.rows.any(row => row.tally == family.tally)
      or (result.rows.size >= top
        and every rank in 0..top { result.rows[rank].tally.count() >= family.tally.count() })
  }

  // The growth comes from the files that are dated in the past, and from nothing else.
  claim result.gain.worst == worst_gain(counts.families, counts.past) + lone_gain(counts.past).worst
  claim result.gain.expected
    == expected_gain(counts.families, counts.past) + expected_lone_gain(counts.past)
  claim result.busiest_day == counts.past.busiest_day

  judged = judge_families(counts)
  var leftover = copy counts.leftover
  var leftover_gain = lone_gain(counts.past)
  gain = Gain {
    expected: judged.sum(row => Gain.of(row.growth).expected) + leftover_gain.expected,
    worst: judged.sum(row => row.growth.pace) + leftover_gain.worst,
  }

  var rows = List<Row>(), unlisted = List<Row>()
  for rank, row in judged {
    invariant rows.sum(each => each.tally.count())
        + leftover.count()
        + judged[rank..].sum(each => each.tally.count())
      == counts.seen
    invariant rows.sum(each => Gain.of(each.growth).expected)
        + leftover_gain.expected
        + judged[rank..].sum(each => Gain.of(each.growth).expected)
      == gain.expected
    invariant rows.sum(each => each.growth.pace)
        + leftover_gain.worst
        + judged[rank..].sum(each => each.growth.pace)
      == gain.worst
    invariant rows.size >= min(rank, top)
    invariant every at in 0..min(rank, top) { rows[at].tally == judged[at].tally }

    row_gain = Gain.of(row.growth)
    if rank < top or (row_gain.expected > 0 and row_gain.expected * 10 >= gain.expected) {
      rows.push(row)
    } else {
      leftover.absorb(row.tally)
      leftover_gain = leftover_gain.plus(row_gain)
      unlisted.push(row)
    }
  }

  Summary {
    seen: counts.seen,
    rows,
    leftover,
    leftover_gain,
    breakdown: Breakdown.of(counts, unlisted),
    gain,
    busiest_day: counts.past.busiest_day,
  }
}

// The gain of the files that aren't judged with a family.
fn lone_gain(dated: Past) -> Gain {
  claim result.worst
    == dated.places.sum(place => dated.judge_lone(place)?.pace else 0) + dated.judge_pool().pace
  claim result.expected == expected_lone_gain(dated)

  gains = dated.places.map(place => Gain.if_judged(dated.judge_lone(place)))
  Gain { expected: gains.sum(gain => gain.expected), worst: gains.sum(gain => gain.worst) }.plus(
    Gain.of(dated.judge_pool())
  )
}

pub spec fn expected_lone_gain(dated: Past) -> Int {
  dated.places.sum(place => Gain.if_judged(dated.judge_lone(place)).expected)
    + Gain.of(dated.judge_pool()).expected
}

spec fn worst_gain(families: [Family], dated: Past) -> Int {
  census.judged_alone(families, dated).sum(family => dated.judge(family).pace)
}

spec fn expected_gain(families: [Family], dated: Past) -> Int {
  census.judged_alone(families, dated).sum(family => Gain.of(dated.judge(family)).expected)
}

// The largest comes first.
fn judge_families(counts: Counts) -> List<Row> {
  claim every family in counts.families { result.any(row => row.tally == family.tally) }
  claim every first in 0..result.size {
    every later in first..result.size { result[first].tally.count() >= result[later].tally.count() }
  }

  claim result.sum(row => row.tally.count()) == counts.families.sum(family => family.tally.count())
  claim result.sum(row => row.growth.pace) == worst_gain(counts.families, counts.past)
  claim result.sum(row => Gain.of(row.growth).expected)
    == expected_gain(counts.families, counts.past)

  var rows = List<Row>()
  for at, family in counts.families {
    invariant every done in counts.families[..at] { rows.any(row => row.tally == done.tally) }
    invariant rows.sum(row => row.growth.pace) == worst_gain(counts.families[..at], counts.past)
    invariant rows.sum(row => Gain.of(row.growth).expected)
      == expected_gain(counts.families[..at], counts.past)

    rows.push(Row {
      template: family.template.bytes(),
      folder: family.template.folder_key(),
      tally: family.tally,
      growth: counts.past.judge(family.dated()),
    })
  }

  rows.sort_by(row => (-row.tally.count(), row.template[..]))
  rows
}

// Counting a file from the future, or from after the day that's judged, leaves the places, the
// account's growth and its busiest day exactly as they were. Nothing calls this: it states that
// rule for the prover.
pub fn future_file_is_ignored(
  counted: Census,
  folder: Shape,
  file: Shape,
  date: Moment,
  vantage: Vantage,
  rarity: Int,
  top: Int,
) -> Bool {
  proved require is_too_late(date, vantage)
  claim result

  var more = copy counted
  pile = more.enter(folder)
  more.add(file, date, vantage, pile)
  (fewer_counts, more_counts) = (counted.finish(rarity), more.finish(rarity))
  (before, after) = (summarize(fewer_counts, top), summarize(more_counts, top))
  more_counts.past == fewer_counts.past
    and after.gain == before.gain
    and after.busiest_day == before.busiest_day
}
