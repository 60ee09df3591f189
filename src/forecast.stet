// Works out when a limit on files would fill.
import ./growth { Growth }
import ./pacing { pace_days }

const min_busy_day_size = 20

// How many files a group gains in four weeks. In the worst case nothing is being cleaned up, and
// every burst goes on.
pub data Gain { expected: Size = 0, worst: Size = 0 } where expected <= worst

pub fn Gain.of(growth: Growth) -> Gain {
  claim result.worst == growth.pace
  claim if growth.finding.verdict is :growing or growth.finding.accumulates {
    result.expected == growth.pace
  }

  Gain { expected: if growth.finding.accumulates { growth.pace } else { 0 }, worst: growth.pace }
}

// Files that aren't judged by themselves have their gain counted with others.
pub fn Gain.if_judged(growth: Growth?) -> Gain {
  claim result.worst == (growth?.pace else 0)
  claim result.expected == (if growth is some(judged) { Gain.of(judged).expected } else { 0 })

  if growth is some(judged) { Gain.of(judged) } else { Gain {} }
}

pub fn Gain.plus(self, other: Gain) -> Gain {
  Gain { expected: @expected + other.expected, worst: @worst + other.worst }
}

// Whether a day that brought this many files went much faster than even the worst case.
pub fn Gain.is_outpaced_by(self, day_size: Size) -> Bool {
  day_size >= min_busy_day_size and day_size * pace_days > 2 * @worst
}

pub type Filling = already_full | after_days(i128) | not_filling

pub fn filling(files: Size, limit: Int, pace: Size) -> Filling {
  claim (result is :already_full) == (files >= limit)
  claim (result is :not_filling) == (files < limit and pace == 0)

  // The limit holds for as many days as are promised, and not for one more.
  claim if result is :after_days(days) {
    days >= 0 and files * 28 + days * pace <= limit * 28 < files * 28 + (days + 1) * pace
  }

  if files >= limit { return :already_full }
  if pace == 0 { return :not_filling }
  :after_days(i128(limit - files) * pace_days / pace)
}
