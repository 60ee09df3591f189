// Helps the tests to make a history without any files.
import ./ages { Ages, History, Vantage, day }

pub const now = Moment.from_seconds(1_800_000_000)

// `size` files on every `step`th day, from `newest` days ago until before `oldest`.
pub data Run { size: Int, newest: Int = 0, oldest: Int, step: Int = 1 }

pub fn on_day(days: Int, size: Int) -> Run { Run { size, newest: days, oldest: days + 1 } }

// A negative age is in the future.
pub fn history_of_ages(file_ages: [Duration]) -> History {
  var recorded = Ages.new()
  for age in file_ages { recorded.add(now - age, Vantage { now }) }
  recorded.past
}

// Each file is an hour older than its whole days.
pub fn history_of(runs: [Run]) -> History {
  var file_ages = List<Duration>()
  for run in runs {
    for days in run.newest..run.oldest {
      if (days - run.newest) % run.step == 0 { file_ages.grow_by(run.size, day * days + 1h) }
    }
  }

  history_of_ages(file_ages)
}
