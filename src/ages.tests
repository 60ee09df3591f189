import ./histories { now }

fn ages_of(dates: [Moment?], as_of: time.Date? = none) -> Ages {
  var ages = Ages {}
  for date in dates { ages.add(date, Vantage(now, as_of)) }
  ages
}

test "each file goes in the day of its age" {
  ages =
    ages_of([now, now - day + 1us, now - day, now - day * 127, now - day * 128, now + 1us, none])
  expect ages.count() == 7 and ages.future == 1 and ages.undated == 1
  expect ages.past.by_day[..3] == [2, 1, 0] and ages.past.by_day[127] == 1
  expect ages.past.by_day.sum() == 4
  expect ages.past.span == Span { newest: 0s, oldest: day * 128 }
}

test "pooling two groups is like adding their files to one" (first: List<i16>, second: List<i16>) {
  dates: List<Moment?> = (first + second).map(hours => some(now - 1h * hours))
  var pooled = ages_of(dates[..first.size])
  pooled.absorb(ages_of(dates[first.size..]))
  expect pooled == ages_of(dates)
}

test "a history is split at exactly 35 days" {
  (young, aged) = ([some(now), now - day * 35 + 1us], [some(now - day * 35), now - day * 400])
  expect ages_of(young[..] + aged).past.split() == (ages_of(young).past, ages_of(aged).past)
}

test "splitting a history is like recording its young and old files apart" (hours: List<u16>) {
  young = ages_of(hours.filter(age => age < 35 * 24).map(age => some(now - 1h * age)))
  aged = ages_of(hours.filter(age => age >= 35 * 24).map(age => some(now - 1h * age)))
  expect ages_of(hours.map(age => some(now - 1h * age))).past.split() == (young.past, aged.past)
}

test "any date is counted" (dates: List<Moment?>) { expect ages_of(dates).count() == dates.size }

test "as of a day, ages run to the midnight that ends it, and that midnight is too late" {
  as_of = time.date(now - day * 20)
  end = (as_of.plus_days(1) else panic("it has a next day")).start_of_day()
  ages = ages_of([end - 1us, end - 12h, end - day, end, now, now + 1us], as_of)
  expect ages.past.by_day[..3] == [2, 1, 0] and ages.past.span == Span { newest: 1us, oldest: day }
  expect ages.later == 3 and ages.future == 0
}

test "as of a day that hasn't ended, a file from the future still has no age" {
  as_of = time.date(now + day * each(0, 30))
  ages = ages_of([now, now + 1us, now + day * 31], as_of)
  expect ages.past == ages_of([now], as_of).past and ages.past.count == 1
  expect ages.future == 1 and ages.later == 1
}

test "as of any day, a file is later just if the calendar says so, and pooling keeps the counts" (
  hours: List<i8>,
  days: i8,
) {
  dates = hours.map(each => now.round_down(day) + 1h * each)
  as_of = time.date(now + day * (days / 16))
  var pooled = Ages {}
  for date in dates { pooled.absorb(ages_of([date], as_of)) }
  expect pooled.later == dates.count(date => time.date(date) > as_of)
  expect pooled.past.count == dates.count(date => time.date(date) <= as_of and date <= now)
  expect pooled.count() == dates.size
}
