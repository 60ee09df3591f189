// Judges from the ages of a family's files how fast it breeds, and whether anything checks it.
import ./ages { History, day, max_kept_days }
import ./pacing { Life, min_silent_days, min_surge_size }

pub table Verdict | text: Str {
  growing         | "growing unchecked"
  steady          | "steady"
  abandoned       | "abandoned"
  unknown         | "not judged"
}

// `accumulates` says whether the new files are expected to stay.
pub table Finding | verdict: Verdict | accumulates: Bool | text: Str {
  piling_up       | :growing         | true              | "old files stay while new ones arrive"
  speeding_up     | :growing         | true              | "it's young, and speeding up"
  taking_over     | :growing         | true              | "it's young, and already most of the account"
  series_grows    | :growing         | true              | "it's one of a series of batches that stay"
  series_trickles | :steady          | true              | "it's one of a series of batches that gains under 5% a year"
  trickling       | :steady          | true              | "it gains under 5% a year"
  turning_over    | :steady          | false             | "it has no old files, so they seem to be cleaned up"
  one_burst       | :steady          | false             | "it came in one burst, and has been quiet since"
  silent          | :abandoned       | false             | "its files have stopped coming"
  few_dates       | :unknown         | false             | "few of its files have a usable date, so those are judged with the leftover"
  no_dates        | :unknown         | false             | "none of its files has a usable date"
}

pub data Growth { finding: Finding, pace: Size = 0 }

// Whether the files came within a day, and have been quiet for longer than that took.
pub fn is_batch(history: History) -> Bool {
  history.span is some(span) and span.oldest - span.newest < min(span.newest, day)
}

// Whether a family may be part of a flood that has only just begun. A batch is more likely to have
// been copied in.
pub fn may_be_new_flood(history: History) -> Bool {
  history.span is some(span)
    and span.newest < day * min_silent_days
    and span.oldest < day * max_kept_days
    and not is_batch(history)
}

// `account_size` is the number of files in the whole account that are dated in the past, and
// `companions` is how many of those are in other families that may be part of the same flood.
pub fn judge(history: History, account_size: Int, companions: Int = 0) -> Growth {
  // A family that has had a file lately is never written off.
  claim if history.span is some(span) and span.newest < day * 14 {
    result.finding.verdict is :growing | :steady
  }

  // Nor is one that has kept old files assumed to be cleaned up.
  claim if history.span is some(span) and span.newest < day * 14 and span.oldest >= day * 35 {
    result.finding.accumulates
  }

  // Its pace allows for every file in the four weeks up to its newest.
  claim if history.span is some(span) and span.newest < day * 14 {
    result.pace >= history.by_day[span.newest / day..span.newest / day + 28].sum()
  }

  // One that has been silent for two weeks isn't said to gain more than all its recorded files,
  // either in four weeks or, but for rounding, in as long as it has been silent.
  claim if history.span is some(span) and span.newest >= day * 14 {
    result.pace <= history.by_day.sum()
      and (result.pace - 1) * (span.newest / day) < history.by_day.sum() * 28
  }

  life = Life.of(history) else return Growth { finding: :no_dates }
  if has_stopped(life.silent_days, life.days) { return Growth { finding: :silent } }

  together = history.count + companions
  pace = pacing.fastest(life, flood_size: if may_be_new_flood(history) { together } else { 0 })
  Growth { finding: finding_for(life, pace, is_most: 2 * together > account_size), pace }
}

// The family hasn't stopped. If `is_most`, it and its companions are over half of the account.
fn finding_for(life: Life, pace: Size, is_most: Bool) -> Finding {
  if life.silent_days + life.active_days >= max_kept_days {
    if is_trickle(pace, life.count) { :trickling } else { :piling_up }
  } else if is_most {
    :taking_over
  } else if life.silent_days > life.active_days {
    :one_burst
  } else if is_speeding_up(life.days[..life.active_days]) {  // A cleanup cuts the oldest day short.
    :speeding_up
  } else {
    :turning_over
  }
}

// Whether the files of `days` have stopped coming, if there were none for `silent_days` after them.
pub fn has_stopped(silent_days: Int, days: [Size]) -> Bool {
  silent_days >= min_silent_days and silent_days > 2 * longest_wait(days)
}

// The most days between one day with files and the next. The wait from a few stray files to ten
// times as many says nothing of a family's rhythm.
fn longest_wait(days: [Size]) -> Int {
  var longest = 0, previous = 0
  for at, count in days {
    if count == 0 { continue }
    if 10 * days[at..].sum() < days[..at].sum() { break }
    longest = max(longest, at - previous)
    previous = at
  }

  longest
}

// Whether a year at this pace, which is 13 periods of four weeks, adds less than a twentieth.
fn is_trickle(pace: Size, size: Size) -> Bool { pace * 13 < size / 20 }

fn is_speeding_up(days: [Size]) -> Bool {
  (newer, older) = (days.first_items(days.size / 2).sum(), days.last_items(days.size / 2).sum())
  newer >= min_surge_size and newer > 2 * older
}
