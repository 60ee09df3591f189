import ./histories { Run, history_of, history_of_ages }

fn judged(runs: [Run]) -> Growth { judge(history_of(runs), account_size: 1_000_000) }

test "a family that's never cleaned up is growing, at its daily pace" {
  expect judged([Run { size: 10, oldest: 400 }]) == Growth { finding: :piling_up, pace: 280 }
}

test "the days since the account filled up don't dilute the pace" {
  expect judged([Run { size: 10, newest: 13, oldest: 400 }])
    == Growth { finding: :piling_up, pace: 280 }
}

test "a flood after years of calm has the flood's pace" {
  days = each(1, 2, 10)
  expect judged([Run { size: 1000, oldest: days }, Run { size: 10, newest: days, oldest: 900 }])
    == Growth { finding: :piling_up, pace: 28_000 }
}

test "the latest batch of a weekly or monthly job isn't a flood" {
  expect judged([Run { size: 70, oldest: 400, step: 7 }]).pace == 280
  expect judged([Run { size: 300, oldest: 400, step: 30 }]).pace == 300
}

test "a family is abandoned after two weeks of silence, or twice its longest wait" {
  expect judged([Run { size: 10, newest: each(14, 127, 128, 5000), oldest: 5100 }])
    == Growth { finding: :silent }
  expect judged([Run { size: 9, newest: 60, oldest: 400, step: 30 }]).finding == :piling_up
  expect judged([Run { size: 9, newest: 61, oldest: 400, step: 30 }]).finding == :silent
}

test "a stray older file doesn't bring a flood that has stopped back to life" {
  flood = Run { size: 2000, newest: 60, oldest: 61 }
  expect judged([flood, Run { size: 1, newest: 95, oldest: 96 }]) == Growth { finding: :silent }
}

test "an update ten weeks ago is spread over those weeks, and isn't expected daily" {
  install = Run { size: 300, newest: 120, oldest: 121 }
  expect judged([Run { size: 700, newest: 70, oldest: 71 }, install]).pace == 280
}

type Silence = Int where 14 <= it <= 130
type Days = Int where 1 <= it <= 60
type Strays = List<Days> where it.size <= 9

test "a flood that has stopped is abandoned, whatever few files came before it" (
  silence: Silence,
  length: Days,
  strays: Strays,
) {
  start = silence + length
  flood = Run { size: 100, newest: silence, oldest: start }
  earlier = strays.map(days => Run { size: 1, newest: start + days, oldest: start + days + 1 })
  expect judged(earlier + [flood]) == Growth { finding: :silent }
}

test "a regular job is growing at no less than its average, on any day of its cycle" (step: Days) {
  for newest in 0..step {
    growth = judged([Run { size: 30, newest, oldest: 200, step }])
    expect growth.finding == :piling_up and growth.pace >= 30 * 28 / step
  }
}

type Few = List<Days> where it.size <= 5

test "a few other files don't hide a regular job, on any day of its cycle" (
  step: Days,
  phase: Days,
  strays: Few,
  has_daily_file: Bool,
) {
  job = Run { size: 300, newest: phase % step, oldest: 200, step }
  daily = Run { size: Int(has_daily_file), oldest: 200 }
  growth =
    judged(strays.map(days => Run { size: 1, newest: days - 1, oldest: days }) + [job, daily])

  // A job that runs at least weekly has the runs that fit in four weeks.
  least = if step <= 7 { 300 * (28 / step) } else { 300 * 28 / step }
  expect growth.finding == :piling_up and growth.pace >= least
}

type Week = Int where 1 <= it <= 7
type LongAgo = Int where 28 <= it <= 127

test "nor do they bring back a lone batch, or a factory's old pace" (
  newest: LongAgo,
  length: Days,
  step: Week,
) {
  earlier = Run { size: 50, newest, oldest: newest + length, step }
  expect judged([Run { size: 1, oldest: 200 }, earlier]).pace == 28
}

test "a job's run is expected until it's a week overdue, or two cycles have passed" {
  (stray, newest, pace) = each((0, 30, 280), (0, 37, 228), (0, 38, 1), (30, 60, 140), (31, 61, 1))
  job = Run { size: 300, newest, oldest: 200, step: 30 }
  expect judged([Run { size: 1, newest: stray, oldest: stray + 1 }, job]).pace == pace
}

test "a run that takes several days counts whole, though some of them are in the four weeks" {
  newest = each(24..30)
  job = List.filled_by(5, at => Run { size: 60, newest: newest + at, oldest: 200, step: 30 })
  expect judged(job + [Run { size: 1, oldest: 1 }]).pace == 280
}

test "one more file doesn't slow a job that runs every week or two" {
  (step, pace) = each((7, 1201), (8, 1050), (15, 560))
  job = Run { size: 300, newest: step - 1, oldest: 200, step }
  expect judged([Run { size: 1, oldest: 1 }, job]).pace == pace
}

test "a monthly job that has shrunk to a tenth keeps its slower pace" {
  expect judged([Run { size: 30, oldest: 1 }, Run { size: 300, newest: 30, oldest: 200, step: 30 }])
    == Growth { finding: :piling_up, pace: 30 }
}

type DailySize = Int where 10 <= it <= 40
type Since = Int where 3 <= it <= 40
type Block = Int where 7 <= it <= 70
type Before = Int where 14 <= it <= 60

test "the days on which a factory was blocked don't dilute its pace" (
  old_size: DailySize,
  new_size: DailySize,
  since: Since,
  block: Block,
  before: Before,
  has_leak: Bool,
) {
  start = since + block
  pace = judged([
    Run { size: new_size, oldest: since },
    Run { size: Int(has_leak), newest: since, oldest: start, step: 3 },
    Run { size: old_size, newest: start, oldest: start + before },
  ]).pace

  // Only its old files from the last four weeks may make it seem faster than it is.
  expect new_size * 28 <= pace <= max(new_size, if start < 28 { old_size } else { 0 }) * 28
}

test "a restart takes a week's pause, three working days since, and fourteen on one side of it" {
  (since, block, before, pace) =
    each((3, 7, 14, 280), (3, 6, 60, 220), (2, 7, 60, 210), (13, 21, 13, 130), (14, 21, 13, 280))

  start = since + block
  expect judged([
    Run { size: 10, oldest: since },
    Run { size: 10, newest: start, oldest: start + before },
  ]).pace == pace
}

test "a factory that was blocked twice, or is blocked again, has the pace of its latest spell" {
  newest = each(0, 13)
  spells =
    [0, 35, 70].map(start => Run { size: 10, newest: newest + start, oldest: newest + start + 14 })
  expect judged(spells) == Growth { finding: :piling_up, pace: 280 }
}

type Cycle = Int where 7 <= it <= 31
type RunLength = Int where 1 <= it <= 10

test "a job that pauses by itself isn't taken to have been blocked" (
  cycle: Cycle,
  length: RunLength,
) {
  if 3 * length > cycle { return }
  job = List.filled_by(length, newest => Run { size: 30, newest, oldest: 200, step: cycle })
  expect judged(job).pace == history_of(job).by_day[..28].sum()
}

test "a level family with no old files is steady" {
  expect judged([Run { size: 50, oldest: each(1, 2, 7, 35) }])
    == Growth { finding: :turning_over, pace: 1400 }
  expect judged([Run { size: 50, oldest: 36 }]).finding == :piling_up
}

test "a young family is growing if it's speeding up or is most of the account" {
  expect judged([Run { size: 100, oldest: 3 }, Run { size: 20, oldest: 9 }]).finding == :speeding_up
  history = history_of([Run { size: 50, oldest: 2 }])
  expect judge(history, account_size: 199).finding == :taking_over
  expect judge(history, account_size: 200).finding == :turning_over
}

test "a small young family has the pace of its own life, if its companions bring it to 20 files" {
  newest = each(0, 13)
  history = history_of([Run { size: 1, newest, oldest: newest + 12 }])
  (companions, pace) = each((7, 12), (8, 28))
  expect judge(history, account_size: 1000, companions).pace == pace
}

test "an old family that hardly gains is steady, and so is a recent burst" {
  expect judged([Run { size: 1000, newest: 900, oldest: 901 }, Run { size: 1, oldest: 2 }])
    == Growth { finding: :trickling, pace: 2 }
  expect judged([Run { size: 500, newest: 5, oldest: 6 }]).finding == :one_burst
}

test "files from the future change no judgment" (past: List<u16>, future: List<u32>) {
  past_ages = past.map(hours => 1h * hours)
  before = judge(history_of_ages(past_ages), 100)
  expect judge(history_of_ages(past_ages + future.map(seconds => -1us - 1s * seconds)), 100)
    == before
  expect (before.finding == :no_dates) == past.is_empty()
}
