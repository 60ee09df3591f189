import cli
import io
import time
import ./report
import ./survey

// The survey only looks.
claim never uses files except [files.read]

// It looks for every family that has more than one file in 5,000.
claim before survey.run(_, rarity) { rarity == 5000 }

type Positive = Int where it >= 1, "must be at least 1"

// Finds the families of files that are using up an account's file slots.
data Options {
  folder: cli.File,    // the account's top folder
  limit: Positive?,    // say how long a limit of N files would last
  top: Positive = 10,  // list the N largest families
  as_of: time.Date?,   // judge the account as of the day that it filled, such as 2026-12-15
}

Options is cli.Cli {
  folder as "FOLDER", limit as "-l --limit N", top as "-n --top N", as_of as "--as-of DATE"
}

fn main() -> u8 {
  // It reports success only for a survey that's complete.
  claim if result == 0 {
    every survey.run returned found { found.is_complete() }
  }

  // No report is made as of a day that hasn't begun in UTC.
  claim before survey.run(_, _, as_of) {
    if as_of is some(date) {
      any Clock.now returned now { date <= time.date(now) }
    }
  }

  claim before report.text(found, _, _) {
    last survey.run(_, _, as_of) returned _ and found.as_of == as_of
  }

  options = cli.read<Options>("filefactory") catch e { return cli.report(e) }
  today = time.date(Clock.now())
  if options.as_of is some(date) and date > today {
    return cli.report(
      cli.invalid("filefactory", "--as-of can't be after today, which is {today} in UTC")
    )
  }

  found = survey.run(options.folder.path(), as_of: options.as_of) catch e {
    return io.report(2, "filefactory: {e}")
  }

  text = report.text(found, options.top, options.limit)
  io.with_stdout(add => add(text)) catch e {
    return io.report(3, "filefactory: the report was lost: {e}")
  }

  if found.is_complete() {
    0
  } else if found.is_fully_read() {
    io.report(1, "filefactory: the account changed during the survey")
  } else {
    io.report(1, "filefactory: part of the account couldn't be read")
  }
}
