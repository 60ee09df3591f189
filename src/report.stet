// Lays out the report.
import time
import ./breakdown { Breakdown, Entry }
import ./forecast { Filling, Gain }
import ./growth { Growth }
import ./pacing { pace_days }
import ./shapes { Shape }
import ./summary { Summary }
import ./survey { Survey }
import ./tally { Tally }
import ./walk { Gaps }
import ./wording { counted, escaped }

const max_century_days = 36_525

pub fn text(found: Survey, top: Int, limit: Int?) -> Text {
  summed = summary.summarize(found.counts, top)
  sections = [
    preface(found.as_of),
    families(summed, found.as_of),
    places(summed, found.as_of),
    caveats(found),
    outlook(summed, limit),
  ]
  sections.filter(lines => not lines.is_empty()).map(lines => lines.join("\n") + "\n").join("\n")
}

fn preface(as_of: time.Date?) -> List<Text> {
  date = as_of else return []
  ["Judged as of {date}."]
}

fn families(summed: Summary, as_of: time.Date?) -> List<Text> {
  var lines = List<Text>()
  for row in summed.rows {
    lines.append(
      block(summed.seen, escaped(row.template), row.tally, [judgment(row.growth)], as_of)
    )
  }

  lines.append(rest_block(summed.seen, "leftover", summed.leftover, summed.leftover_gain, as_of))
  lines.push(heading(summed.seen, summed.seen, "files seen, counting folders and links"))
  lines
}

fn places(summed: Summary, as_of: time.Date?) -> List<Text> {
  Breakdown { entries, elsewhere, elsewhere_gain } = summed.breakdown
  if entries.is_empty() { return [] }

  var lines: List<Text> = ["Where the leftover is:", ""]
  for entry in entries {
    lines.append(block(summed.seen, escaped(entry.template), entry.tally, contents(entry), as_of))
  }

  lines.append(rest_block(summed.seen, "elsewhere", elsewhere, elsewhere_gain, as_of))
  _ = lines.pop()  // Sections already have a blank line between them.
  lines
}

fn contents(entry: Entry) -> List<Text> {
  var lines = List<Text>()
  if entry.lone_count > 0 {
    verdict = if entry.lone_growth is some(judged) { ", {judgment(judged)}" } else { "" }
    lines.push(counted(entry.lone_count, "lone file") + verdict)
  }

  if entry.family_count > 0 {
    files = counted(entry.tally.count() - entry.lone_count, "file")
    smaller = entry.family_count.with_noun("smaller family", "smaller families")
    lines.push("{files} in {smaller}{gaining(entry.family_gain)}")
  }

  lines
}

fn heading(seen: Int, count: Int, title: Str) -> Text {
  width = seen.with_commas().size
  "{count.with_commas().pad_start(width)} {wording.share(count, seen).pad_start(6)}  {title}"
}

fn block(seen: Int, title: Str, tally: Tally, judgments: [Text], as_of: time.Date?) -> List<Text> {
  var lines: List<Text> = [heading(seen, tally.count(), title)]
  if tally.count() > 0 {
    indent = " ".repeat(heading(seen, 0, "").size)
    for line in judgments { lines.push(indent + line) }
    lines.push(indent + dates(tally, as_of))
    for path in tally.sample_paths() { lines.push("{indent}e.g. {escaped(path)}") }
  }

  lines + [""]
}

fn rest_block(seen: Int, title: Str, tally: Tally, gain: Gain, as_of: time.Date?) -> List<Text> {
  block(seen, title, tally, ["smaller families and lone files{gaining(gain)}"], as_of)
}

fn judgment(judged: Growth) -> Text {
  Growth { finding, pace } = judged
  gain = if finding.verdict is :growing { ", by {wording.pace(pace)}" } else { "" }
  "{finding.verdict.text}{gain}: {finding.text}"
}

fn gaining(gain: Gain) -> Text {
  if gain.expected > 0 { ", gaining {wording.pace(gain.expected)}" } else { "" }
}

fn dates(tally: Tally, as_of: time.Date?) -> Text {
  var facts = List<Text>()
  if tally.ages.past.span is some(span) {
    facts.push("newest {wording.age(span.newest)} old, oldest {wording.age(span.oldest)}")
  }

  if as_of is some(date) and tally.ages.later > 0 {
    facts.push("{tally.ages.later.with_commas()} dated after {date}")
  }

  if tally.ages.future > 0 {
    facts.push("{tally.ages.future.with_commas()} dated in the future")
  }

  if tally.ages.undated > 0 {
    facts.push("{tally.ages.undated.with_commas()} with no date")
  }

  facts.join(", ")
}

fn caveats(found: Survey) -> List<Text> {
  var lines = List<Text>()
  if found.hard_linked > 0 {
    lines.push(
      "Hard links: {counted(found.hard_linked, "name")}, each counted as a file. "
        + "Fewer slots may be in use."
    )
  }

  lines.append(gap_lines("Not entered", "mount point", found.omissions.mounts))
  lines.append(gap_lines("Couldn't read", "folder", found.omissions.unreadable))
  if found.undated() > 0 {
    lines.push("Couldn't examine: {counted(found.undated(), "file")}")
  }

  if not found.is_fully_read() {
    lines.push("The survey is incomplete, so there may be more files and growth than it shows.")
  }

  if found.mismatch == :account_changed {
    lines.push(
      "The account changed during the survey, so the leftover may hide a family. Run it again."
    )
  }

  lines
}

fn gap_lines(title: Str, noun: Str, gaps: Gaps) -> List<Text> {
  if gaps.count == 0 { return [] }
  var lines: List<Text> = ["{title}: {counted(gaps.count, noun)}"]
  for gap in gaps.examples {
    path = if gap.trail.names.is_empty() { "./" } else { escaped(Shape.of_folder(gap.trail).path) }
    lines.push(match gap.cause {
      :mounted => "  {path}"
      :unreadable(reason) => "  {path}: {reason}"
    })
  }

  if gaps.count > gaps.examples.size {
    lines.push("  and {(gaps.count - gaps.examples.size).with_commas()} more")
  }

  lines
}

fn outlook(summed: Summary, limit: Int?) -> List<Text> {
  // A forecast starts from every file seen, and goes at no less than the account's pace.
  claim before forecast.filling(files, slots, pace) {
    files == summed.seen and limit == slots and pace >= summed.gain.expected
  }

  Gain { expected, worst } = summed.gain
  var lines: List<Text> = [
    if expected == 0 {
      "The account doesn't seem to be growing."
    } else {
      "The account gains {wording.pace(expected)}."
    },
  ]

  slots = limit else {
    if wording.pace(worst) != wording.pace(expected) {
      lines.push(earliest_case("gains {wording.pace(worst)}"))
    }

    return lines + ["To see how long a higher limit would last, add --limit N."]
  }

  likely = fills(forecast.filling(summed.seen, slots, expected))
  earliest = fills(forecast.filling(summed.seen, slots, worst))
  lines.push("A limit of {counted(slots, "file")} {likely}.")
  if earliest != likely { lines.push(earliest_case(earliest)) }

  if summed.gain.is_outpaced_by(summed.busiest_day) {
    flooded = fills(forecast.filling(summed.seen, slots, summed.busiest_day * pace_days))
    if flooded != earliest {
      files = counted(summed.busiest_day, "file")
      lines.push("At the pace of its busiest recent day, {files}, it {flooded}.")
    }
  }

  lines
}

fn earliest_case(outcome: Str) -> Text {
  "If the steady families aren't held in check after all, it {outcome}."
}

fn fills(filling: Filling) -> Text {
  match filling {
    :already_full => "is already full"
    :not_filling => "wouldn't fill"
    :after_days(0) => "would fill within a day"
    :after_days(days) if days > max_century_days => "would last over a century"
    :after_days(days) => "would fill in {counted(Int(days), "day")}"
  }
}
