// Sums up the ages of any number of files in a fixed amount of memory.
import time

pub const day = 24h

// Long enough to show the rhythm of a monthly job.
pub const history_days = 128

// Cleanup jobs seldom keep files for more than a month, so an older file suggests there is none.
pub const max_kept_days = 35

pub data Span { newest: Duration, oldest: Duration } where 0s <= newest <= oldest

fn Span.joined(self, other: Span?) -> Span {
  both = other else return self
  Span { newest: min(@newest, both.newest), oldest: max(@oldest, both.oldest) }
}

// The files on one side of `max_kept_days`.
data Cohort { count: Size = 0, span: Span? = none } where (span is none) == (count == 0)

fn Cohort.absorb(edit self, other: Cohort) {
  span = other.span else return
  self = Cohort { count: @count + other.count, span: span.joined(@span) }
}

// The ages of files that are dated in the past. Growth is estimated from this alone.
pub type History {
  pub readonly count: Size = 0,
  pub readonly span: Span? = none,
  pub readonly by_day: [Size; history_days] = [0; history_days],  // by age in whole days
  young: Cohort = Cohort {},
  aged: Cohort = Cohort {},
}
  claim (@span is none) == (@count == 0)
  claim @young.count + @aged.count == @count

  // No file is newer than the newest, or older than the oldest.
  claim every days in 0..history_days {
    @by_day[days] == 0 or (@span is some(span) and span.newest / day <= days <= span.oldest / day)
  }

  // The same goes for each cohort.
  claim every days in 0..history_days {
    @by_day[days] == 0
      or ((if days < max_kept_days { @young.span } else { @aged.span }) is some(span)
        and span.newest / day <= days <= span.oldest / day)
  }

// Whether `whole` runs from the newer of two spans' newest files to the older of their oldest.
spec fn is_joined(whole: Span?, first: Span?, second: Span?) -> Bool {
  one = first else return whole == second
  other = second else return whole == first
  whole is some(both)
    and both.newest == min(one.newest, other.newest)
    and both.oldest == max(one.oldest, other.oldest)
}

pub fn History.new() -> History { History {} }

fn History.add(edit self, age: Duration) {
  require age >= 0s

  @count += 1
  span = Span { newest: age, oldest: age }
  @span = span.joined(@span)
  if age / day < history_days { @by_day[age / day] += 1 }

  edit cohort = if age / day < max_kept_days { @young } else { @aged }
  cohort.absorb(Cohort { count: 1, span })
}

pub fn History.absorb(edit self, other: History) {
  claim @count == old @count + other.count
  claim is_joined(@span, old @span, other.span)
  claim every days in 0..history_days { @by_day[days] == (old @by_day)[days] + other.by_day[days] }

  @count += other.count
  if other.span is some(span) { @span = span.joined(@span) }
  for days, count in other.by_day { @by_day[days] += count }
  @young.absorb(other.young)
  @aged.absorb(other.aged)
}

// Returns the files that a cleanup would have kept, and those that it would have removed.
pub fn History.split(self) -> (History, History) {
  claim result.0.count + result.1.count == @count
  claim every days in 0..history_days {
    result.0.by_day[days] == (if days < 35 { @by_day[days] } else { 0 })
      and result.1.by_day[days] == (if days < 35 { 0 } else { @by_day[days] })
  }

  var young_days = copy @by_day, aged_days = copy @by_day
  for days in 0..history_days {
    if days < max_kept_days { aged_days[days] = 0 } else { young_days[days] = 0 }
  }

  (
    History { count: @young.count, span: @young.span, by_day: young_days, young: @young },
    History { count: @aged.count, span: @aged.span, by_day: aged_days, aged: @aged },
  )
}

// Ages are measured from `now`, or from `day_end` if the account is judged as of some day.
pub data Vantage { now: Moment, day_end: Moment? = none }

pub fn Vantage.new(now: Moment, as_of: time.Date?) -> Vantage {
  Vantage { now, day_end: as_of.map(date => date.start_of_day() + day) }
}

// The midnight that ends a day belongs to the next.
fn Vantage.is_later(self, date: Moment) -> Bool { @day_end is some(end) and date >= end }

// A file from the future is never in the past, even as of a day that hasn't ended.
pub fn Vantage.is_past(self, date: Moment) -> Bool { date <= @now and not @is_later(date) }

fn Vantage.age_of(self, date: Moment) -> Duration { (@day_end else @now) - date }

// Whether a file with this date must have no part in any age.
pub spec fn is_too_late(date: Moment?, vantage: Vantage) -> Bool {
  date is some(moment)
    and (moment > vantage.now or (vantage.day_end is some(end) and moment >= end))
}

pub type Ages {
  pub readonly past: History = History {},
  pub readonly later: Size = 0,  // dated after the day that's judged, even if in the future
  pub readonly future: Size = 0,
  pub readonly undated: Size = 0,
}

pub fn Ages.new() -> Ages { Ages {} }

pub fn Ages.count(self) -> Int { @past.count + @later + @future + @undated }

pub fn Ages.add(edit self, date: Moment?, vantage: Vantage) {
  claim @count() == old @count() + 1

  // A file from the future or a later day is counted, and leaves no trace in the history.
  claim if is_too_late(date, vantage) {
    @later + @future == old @later + old @future + 1 and identical(@past, old @past)
  }

  claim @later
    == old @later + Int(date is some(moment) and vantage.day_end is some(end) and moment >= end)

  claim if date is none { @undated == old @undated + 1 and identical(@past, old @past) }

  // Any other is recorded under its age, and no other.
  claim if date is some(moment) and not is_too_late(date, vantage) {
    age = (vantage.day_end else vantage.now) - moment
    @past.count == old @past.count + 1
      and is_joined(@past.span, old @past.span, Span { newest: age, oldest: age })
      and every days in 0..history_days {
        @past.by_day[days] == (old @past).by_day[days] + Int(days == age / 24h)
      }
  }

  match date {
    none => @undated += 1
    some(moment) if vantage.is_past(moment) => @past.add(vantage.age_of(moment))
    some(moment) if vantage.is_later(moment) => @later += 1
    some(_) => @future += 1
  }
}

pub fn Ages.absorb(edit self, other: Ages) {
  claim @count() == old @count() + other.count()

  // Nor do such files reach the history when two groups are pooled.
  claim @past.count == old @past.count + other.past.count
  claim every days in 0..history_days {
    @past.by_day[days] == (old @past).by_day[days] + other.past.by_day[days]
  }

  @past.absorb(other.past)
  @later += other.later
  @future += other.future
  @undated += other.undated
}
