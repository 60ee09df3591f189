// Judges from the ages of a family's files how fast it breeds, and whether anything checks it.
import ./ages { History, day, history_days, max_kept_days }

// A pace is a number of new files in this many days. Whole weeks even out weekly rhythms.
pub const pace_days = 28

const week_days = 7

const min_abandoned_days = 14

// Fewer files than this may bunch together by chance.
const min_surge_size = 20

// A periodic job's run is shorter than this.
const min_factory_days = 14

// A day or two of files may be just a batch.
const min_restart_days = 3

pub table Verdict | text: Str {
  growing         | "growing unchecked"
  steady          | "steady"
  abandoned       | "abandoned"
  unknown         | "not judged"
}

// `accumulates` says whether the new files are expected to stay.
pub table Finding | verdict: Verdict | accumulates: Bool | text: Str {
  piling_up       | :growing         | true              | "old files stay while new ones arrive"
  speeding_up     | :growing         | true              | "it's young, and speeding up"
  taking_over     | :growing         | true              | "it's young, and already most of the account"
  series_grows    | :growing         | true              | "it's one of a series of batches that stay"
  series_trickles | :steady          | true              | "it's one of a series of batches that gains under 5% a year"
  trickling       | :steady          | true              | "it gains under 5% a year"
  turning_over    | :steady          | false             | "it has no old files, so they seem to be cleaned up"
  one_burst       | :steady          | false             | "it came in one burst, and has been quiet since"
  silent          | :abandoned       | false             | "its files have stopped coming"
  few_dates       | :unknown         | false             | "few of its files have a usable date, so those are judged with the leftover"
  no_dates        | :unknown         | false             | "none of its files has a usable date"
}

pub data Growth { finding: Finding, pace: Size = 0 }

// Whether the files came within a day, and have been quiet for longer than that took.
pub fn is_batch(history: History) -> Bool {
  history.span is some(span) and span.oldest - span.newest < min(span.newest, day)
}

// Whether a family may be part of a flood that has only just begun. A batch is more likely to have
// been copied in.
pub fn may_be_new_flood(history: History) -> Bool {
  history.span is some(span)
    and span.newest < day * min_abandoned_days
    and span.oldest < day * max_kept_days
    and not is_batch(history)
}

// `account_size` is the number of files in the whole account that are dated in the past, and
// `companions` is how many of those are in other families that may be part of the same flood.
pub fn judge(history: History, account_size: Int, companions: Int = 0) -> Growth {
  // A family that has had a file lately is never written off.
  claim if history.span is some(span) and span.newest < day * 14 {
    result.finding.verdict is :growing | :steady
  }

  // Nor is one that has kept old files assumed to be cleaned up.
  claim if history.span is some(span) and span.newest < day * 14 and span.oldest >= day * 35 {
    result.finding.accumulates
  }

  // Its pace allows for every file in the four weeks up to its newest.
  claim if history.span is some(span) and span.newest < day * 14 {
    result.pace >= history.by_day[span.newest / day..span.newest / day + 28].sum()
  }

  // However it's judged, no file from the last two weeks is left out of its pace.
  claim result.pace >= history.by_day[..14].sum()

  // One that has been silent for two weeks isn't said to gain more than all its recorded files,
  // either in four weeks or, but for rounding, in as long as it has been silent.
  claim if history.span is some(span) and span.newest >= day * 14 {
    result.pace <= history.by_day.sum()
      and (result.pace - 1) * (span.newest / day) < history.by_day.sum() * 28
  }

  span = history.span else return Growth { finding: :no_dates }
  (newest_day, oldest_day) = (span.newest / day, span.oldest / day)

  // Time is counted back from the newest file, since a full account stops its factories too.
  days = history.by_day[min(newest_day, history_days)..]
  if has_stopped(newest_day, days) { return Growth { finding: :silent } }

  is_silent = newest_day >= min_abandoned_days
  recent_pace = if is_silent {
    silent_pace(days, newest_day)
  } else {
    max(pace_of(days), restarted_pace(days))
  }

  active_days = oldest_day - newest_day
  var pace = max(recent_pace, periodic_pace(days, newest_day))

  // A flood may be spread over many names, with too few files under each for a surge.
  is_flood = may_be_new_flood(history) and history.count + companions >= min_surge_size
  if is_flood and active_days < pace_days {
    pace = max(pace, pace_over(history.count, active_days + 1))
  }

  finding: Finding = if oldest_day >= max_kept_days {
    if is_trickle(pace, history.count) { :trickling } else { :piling_up }
  } else if 2 * (history.count + companions) > account_size {
    :taking_over
  } else if newest_day > active_days {
    :one_burst
  } else if is_speeding_up(days[..active_days]) {  // A cleanup leaves only part of the oldest day.
    :speeding_up
  } else {
    :turning_over
  }

  Growth { finding, pace }
}

// Whether the files of `days` have stopped coming, if there were none for `silent_days` after them.
pub fn has_stopped(silent_days: Int, days: [Size]) -> Bool {
  silent_days >= min_abandoned_days and silent_days > 2 * longest_pause(days)
}

// The most days between one day with files and the next. The wait from a few stray files to ten
// times as many says nothing of a family's rhythm.
fn longest_pause(days: [Size]) -> Int {
  var longest = 0, previous = 0
  for at, count in days {
    if count == 0 { continue }
    if 10 * days[at..].sum() < days[..at].sum() { break }
    longest = max(longest, at - previous)
    previous = at
  }

  longest
}

// A family that's waiting for its next batch has one no more often than it has now waited.
fn silent_pace(days: [Size], silent_days: Int) -> Size {
  latest = days.first_items(pace_days).sum()
  if silent_days <= pace_days { latest } else { pace_over(latest, silent_days) }
}

// The four weeks end with the newest file, so a few files after a periodic job's latest run can
// push a run out of them. This returns that job's average, or 0 if there's no such job.
fn periodic_pace(days: [Size], silent_days: Size) -> Size {
  claim result <= days.sum() and (result == 0 or (result - 1) * silent_days < days.sum() * 28)

  var pace: Size = 0, busiest: Size = 0
  for at, count in days {
    invariant pace == 0 or (pace - 1) * silent_days < days.sum() * 28

    least = max(min_surge_size, 10 * busiest + 1)
    busiest = max(busiest, count)
    if at == 0 or count < least { continue }

    cycle = cycle_of(days[at..], least) else continue
    waited = silent_days + at
    if at > cycle + week_days or waited > 2 * cycle { continue }
    pace = max(pace, pace_over(days[at..at + cycle].sum(), max(cycle, waited)))
  }

  min(pace, days.sum())
}

// The days from the end of one run to the end of the next, if the latest took a week at most.
fn cycle_of(days: [Size], least: Int) -> Size? {
  pause = try latest_pause(days, least)
  if pause.newer < week_days { pause.older } else { none }
}

// The pace since a factory started again, as after its limit was raised, or 0 if it hasn't lately.
// A full account may let a few files through, so a day with a few isn't a working one.
fn restarted_pace(days: [Size]) -> Size {
  busiest = days.first_items(week_days).max() else return 0
  least = busiest / 10 + 1
  pause = latest_pause(days, least) else return 0
  (since, before) = (days_worked(days, least), days_worked(days[pause.older..], least))
  is_restart = since >= min_restart_days and max(since, before) >= min_factory_days
  if not is_restart or pause.newer >= pace_days { return 0 }

  // Its first day back is left out, since it may be only part of one, or have cleared a backlog.
  pace_over(days[..pause.newer].sum(), pause.newer)
}

// The number of working days since the latest pause.
fn days_worked(days: [Size], least: Int) -> Int {
  end = latest_pause(days, least)?.older else days.size
  days[..end].count(count => count >= least)
}

fn pace_over(files: Size, days: Size) -> Size {
  require days > 0
  claim (result - 1) * days < files * 28 <= result * days

  (files * pace_days).ceil_div(days)
}

// The positions of the working days on either side of a pause.
data Pause { newer: Size, older: Size } where newer < older

// Finds the latest week or more between two working days, which are those with at least `least`
// files. A weekly job has no such pause.
fn latest_pause(days: [Size], least: Int) -> Pause? {
  var previous: Size? = none
  for at, count in days {
    if count < least { continue }
    if previous is some(newer) and at - newer > week_days { return Pause { newer, older: at } }
    previous = at
  }

  none
}

// The pace of the last four weeks, or that of a surge at their end, which they would dilute.
fn pace_of(days: [Size]) -> Size {
  claim result >= days.first_items(pace_days).sum()

  var pace: Size = days.first_items(pace_days).sum()
  for width in 1..min(pace_days, days.size) {
    if is_surge(days, width) { pace = max(pace, pace_over(days[..width].sum(), width)) }
  }

  pace
}

// Whether the last `width` days had over twice the files of any such stretch before them. The
// latest batch of a weekly or monthly job doesn't.
fn is_surge(days: [Size], width: Size) -> Bool {
  require width <= days.size

  latest = days[..width].sum()
  if latest < min_surge_size { return false }
  for start in width..days.size {
    if latest <= 2 * days[start..].first_items(width).sum() { return false }
  }

  true
}

// Whether a year at this pace, which is 13 periods of four weeks, adds less than a twentieth.
fn is_trickle(pace: Size, size: Size) -> Bool { pace * 13 < size / 20 }

fn is_speeding_up(days: [Size]) -> Bool {
  (newer, older) = (days.first_items(days.size / 2).sum(), days.last_items(days.size / 2).sum())
  newer >= min_surge_size and newer > 2 * older
}
