// Works out the pace of a family that hasn't stopped. Each way in which files may come has a rule
// of its own, which gives 0 if they don't come that way.
import ./ages { History, day, history_days }

// A pace is a number of new files in this many days. Whole weeks even out weekly rhythms.
pub const pace_days = 28

const week_days = 7

// A family is silent once it has had no file for this many days.
pub const min_silent_days = 14

// Fewer files than this may bunch together by chance.
pub const min_surge_size = 20

// A periodic job's run takes no longer than this.
const max_run_days = 7

// A day of a run has over this many times the files of any day since. Files that come at more than
// a tenth of its rate are taken for the job itself, which has slowed down.
const run_contrast = 10

// A job is given up after this many cycles without a run, so that one which has stopped doesn't
// stay in the forecast. A silent family is given twice its longest wait too.
const max_waited_cycles = 2

// A pause is taken for a block only if the family worked on this many days just before it, or
// since. One that works in shorter spells is taken to rest by itself.
const min_factory_days = 14

// A day or two of files may be just a batch.
const min_restart_days = 3

// A history that's counted back from its newest file, since a full account stops its factories too.
pub data Life {
  count: Size,
  days: [Size],       // the files of each day, starting with the newest file's
  silent_days: Size,  // since the newest file
  active_days: Size,  // from the oldest file to the newest
}

// Returns none if the history has no files.
pub fn Life.of(history: History) -> Life? {
  span = try history.span
  (newest_day, oldest_day) = (span.newest / day, span.oldest / day)
  Life {
    count: history.count,
    days: history.by_day[min(newest_day, history_days)..],
    silent_days: newest_day,
    active_days: oldest_day - newest_day,
  }
}

// The fastest rule wins, since a forecast that errs late does the most harm. `flood_size` is the
// number of files in the new flood that the family may be part of, or else 0.
pub fn fastest(life: Life, flood_size: Int) -> Size {
  claim if life.silent_days < 14 { result >= life.days.first_items(pace_days).sum() }

  paces: List<Size> = if life.silent_days >= min_silent_days {
    [silent_pace(life.days, life.silent_days), periodic_pace(life.days, life.silent_days)]
  } else {
    [
      four_week_pace(life.days),
      surge_pace(life.days),
      young_flood_pace(life, flood_size),
      restarted_pace(life.days),
      periodic_pace(life.days, life.silent_days),
    ]
  }

  paces.max() else panic("there are rules for every family")
}

fn four_week_pace(days: [Size]) -> Size { days.first_items(pace_days).sum() }

// A family that's waiting for its next batch has one no more often than it has now waited.
fn silent_pace(days: [Size], silent_days: Size) -> Size {
  latest = four_week_pace(days)
  if silent_days <= pace_days { latest } else { pace_over(latest, silent_days) }
}

// The pace of a surge in the last few days, which the four weeks would dilute.
fn surge_pace(days: [Size]) -> Size {
  var pace: Size = 0
  for width in 1..min(pace_days, days.size) {
    if is_surge(days, width) { pace = max(pace, pace_over(days[..width].sum(), width)) }
  }

  pace
}

// Whether the last `width` days had over twice the files of any such stretch before them. The
// latest batch of a weekly or monthly job doesn't.
fn is_surge(days: [Size], width: Size) -> Bool {
  require width <= days.size

  latest = days[..width].sum()
  if latest < min_surge_size { return false }
  for start in width..days.size {
    if latest <= 2 * days[start..].first_items(width).sum() { return false }
  }

  true
}

// A flood may be spread over many names, with too few files under each for a surge. Each of its
// families then goes at the average of its short life.
fn young_flood_pace(life: Life, flood_size: Int) -> Size {
  if flood_size < min_surge_size or life.active_days >= pace_days { return 0 }
  pace_over(life.count, life.active_days + 1)
}

// The four weeks end with the newest file, so a few files after a periodic job's latest run can
// push a run out of them. This returns that job's average, or 0 if there's no such job.
fn periodic_pace(days: [Size], silent_days: Size) -> Size {
  claim result <= days.sum() and (result == 0 or (result - 1) * silent_days < days.sum() * 28)

  var pace: Size = 0, busiest: Size = 0
  for at, count in days {
    invariant pace == 0 or (pace - 1) * silent_days < days.sum() * 28

    least = max(min_surge_size, run_contrast * busiest + 1)
    busiest = max(busiest, count)
    if at == 0 or count < least { continue }

    cycle = cycle_of(days[at..], least) else continue
    waited = silent_days + at
    was_overdue = at > cycle + week_days  // when the newest file came
    if was_overdue or waited > max_waited_cycles * cycle { continue }
    pace = max(pace, pace_over(days[at..at + cycle].sum(), max(cycle, waited)))
  }

  min(pace, days.sum())
}

// The days from the end of one run to the end of the next, if the latest was short enough for a
// run.
fn cycle_of(days: [Size], least: Int) -> Size? {
  pause = try latest_pause(days, least)
  if pause.newer < max_run_days { pause.older } else { none }
}

// The pace since a factory started again, as after its limit was raised, or 0 if it hasn't lately.
// A full account may let a few files through, so a working day has over a tenth of a busy one's.
fn restarted_pace(days: [Size]) -> Size {
  busiest = days.first_items(week_days).max() else return 0
  least = busiest / 10 + 1
  pause = latest_pause(days, least) else return 0
  (since, before) = (days_worked(days, least), days_worked(days[pause.older..], least))
  is_restart = since >= min_restart_days and max(since, before) >= min_factory_days
  if not is_restart or pause.newer >= pace_days { return 0 }

  // Its first day back is left out, since it may be only part of one, or have cleared a backlog.
  pace_over(days[..pause.newer].sum(), pause.newer)
}

// The number of working days since the latest pause.
fn days_worked(days: [Size], least: Int) -> Int {
  end = latest_pause(days, least)?.older else days.size
  days[..end].count(count => count >= least)
}

fn pace_over(files: Size, days: Size) -> Size {
  require days > 0
  claim (result - 1) * days < files * 28 <= result * days

  (files * pace_days).ceil_div(days)
}

// The positions of the working days on either side of a pause.
data Pause { newer: Size, older: Size } where newer < older

// Finds the latest week or more between two working days, which are those with at least `least`
// files. A weekly job has no such pause.
fn latest_pause(days: [Size], least: Int) -> Pause? {
  var previous: Size? = none
  for at, count in days {
    if count < least { continue }
    if previous is some(newer) and at - newer > week_days { return Pause { newer, older: at } }
    previous = at
  }

  none
}
