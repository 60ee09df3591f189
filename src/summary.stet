// Chooses the families to report, and adds up their growth.
import ./census { Counts, Tally }
import ./forecast { Gain }
import ./growth { Growth }

pub data Row { template: List<u8>, tally: Tally, growth: Growth }

pub type Summary {
  pub readonly seen: Size,
  pub readonly rows: List<Row>,
  pub readonly leftover: Tally,  // everything that isn't in a row
  pub readonly leftover_gain: Gain,
  pub readonly gain: Gain,  // of the whole account
}
  claim @rows.sum(row => row.tally.count()) + @leftover.count() == @seen
  claim @rows.sum(row => Gain.of(row.growth).expected) + @leftover_gain.expected == @gain.expected
  claim @rows.sum(row => row.growth.pace) + @leftover_gain.worst == @gain.worst

// Lists the `top` largest families, and any other that has a tenth of the account's growth.
pub fn summarize(counts: Counts, top: Int) -> Summary {
  claim result.seen == counts.seen

  judged = judge_families(counts)
  var leftover = copy counts.leftover
  var leftover_gain = Gain.of(counts.past.judge_pool())
  gain = Gain {
    expected: judged.sum(row => Gain.of(row.growth).expected) + leftover_gain.expected,
    worst: judged.sum(row => row.growth.pace) + leftover_gain.worst,
  }

  var rows = List<Row>()
  for rank, row in judged {
    invariant rows.sum(each => each.tally.count())
        + leftover.count()
        + judged[rank..].sum(each => each.tally.count())
      == counts.seen
    invariant rows.sum(each => Gain.of(each.growth).expected)
        + leftover_gain.expected
        + judged[rank..].sum(each => Gain.of(each.growth).expected)
      == gain.expected
    invariant rows.sum(each => each.growth.pace)
        + leftover_gain.worst
        + judged[rank..].sum(each => each.growth.pace)
      == gain.worst

    row_gain = Gain.of(row.growth)
    if rank < top or (row_gain.expected > 0 and row_gain.expected * 10 >= gain.expected) {
      rows.push(row)
    } else {
      leftover.absorb(row.tally)
      leftover_gain = leftover_gain.plus(row_gain)
    }
  }

  Summary { seen: counts.seen, rows, leftover, leftover_gain, gain }
}

// The largest comes first.
fn judge_families(counts: Counts) -> List<Row> {
  claim result.sum(row => row.tally.count()) == counts.families.sum(family => family.tally.count())

  var rows = counts.families.map(family => Row {
    template: family.template.bytes(),
    tally: family.tally,
    growth: counts.past.judge(family.tally.ages.past),
  })

  rows.sort_by(row => (-row.tally.count(), row.template[..]))
  rows
}
