// Recognizes dates in file names.
import time

const digits = ascii_set("0123456789")
const letters = ascii_set_where(c => c.is_letter())
const separators = ascii_set("-_. ")
const punctuation = ascii_set("-_., ")

const weekdays: [Str; 7] = [
  "Monday", "Tuesday", "Wednesday", "Thursday", "Friday", "Saturday", "Sunday",
]

type Field = year | month | month_name | day

// Longer layouts come first, so that "Jan-06-2027" is read whole.
const layouts: List<List<Field>> = [
  [:year, :month, :day],
  [:day, :month, :year],
  [:month, :day, :year],
  [:month_name, :year],
  [:year, :month_name],
]

// If a date with separators, such as 2027-01-06 or Jan-2027, starts at `start`, returns its end.
pub fn written_end(name: [u8], start: Size) -> Size? {
  require start <= name.size

  // Most names hold no date, and this spares them the layouts.
  first_end = field_end(name, start)
  separator = try name.get(first_end)
  if not separators.has(separator) { return none }

  for layout in layouts {
    if layout_end(name, start, layout, separator) is some(end) { return end }
  }

  none
}

fn layout_end(name: [u8], start: Size, layout: [Field], separator: u8) -> Size? {
  require start <= name.size

  var at: Size = start
  for index, field in layout {
    if index > 0 {
      if name.get(at) != separator { return none }
      at += 1
      if field is :day and name.get(at) == ' ' { at += 1 }  // It may be padded.
    }

    end = field_end(name, at)
    if not field.accepts(name[at..end]) { return none }
    at = end
  }

  at
}

fn field_end(name: [u8], start: Size) -> Size {
  require start <= name.size

  max(name.skip(start, digits), name.skip(start, letters))
}

fn Field.accepts(self, text: [u8]) -> Bool {
  match self {
    :year => text.size == 4 and is_between(text, 1970, 2099)
    :month => (text.size <= 2 and is_between(text, 1, 12)) or is_month_name(text)
    :month_name => is_month_name(text)
    :day => text.size <= 2 and is_between(text, 1, 31)
  }
}

fn is_between(text: [u8], low: Int, high: Int) -> Bool {
  text.parse_digits(10) is some(number) and low <= number <= high
}

fn is_month_name(text: [u8]) -> Bool { is_named_in(time.month_names, text) }

// In full, or by its first three letters.
fn is_named_in(names: [Str], text: [u8]) -> Bool {
  text.size >= 3
    and names.any(
      name => text.equals_no_case_ascii(name) or text.equals_no_case_ascii(name.first_bytes(3))
    )
}

// If the name of a month or a weekday starts at `start`, returns its end. Any digits that touch it
// belong to it, as in 06Jan2027.
pub fn named_end(name: [u8], start: Size) -> Size? {
  require start <= name.size

  word_start = name.skip(start, digits)
  word_end = name.skip(word_start, letters)
  word = name[word_start..word_end]
  if is_month_name(word) or is_named_in(weekdays, word) {
    name.skip(word_end, digits)
  } else {
    none
  }
}

// Whether the name of a month or a weekday is next to the text from `start` to `end`, or in it, as
// one is beside a day.
pub fn is_beside_name(name: [u8], start: Size, end: Size) -> Bool {
  require start <= end <= name.size

  before = name[..start].trim_chars(punctuation)
  word_start = (before.find_last_where(byte => not letters.has(byte)) else -1) + 1
  named_end(before, word_start) is not none
    or named_end(name, start) is not none
    or named_end(name, name.skip(end, punctuation)) is not none
}

// Whether a number reads as YYYYMMDD, which hours, minutes and seconds may follow.
pub fn is_compact(number: [u8]) -> Bool {
  number.size is 8 | 10 | 12 | 14
    and Field.year.accepts(number[..4])
    and Field.month.accepts(number[4..6])
    and Field.day.accepts(number[6..8])
}

// The start of the latest day that a name gives year first, of those that have begun by `now`.
pub fn latest_day(name: [u8], now: Moment) -> Moment? {
  claim if result is some(start) { start <= now }

  var latest: Moment? = none, at: Size = 0
  while at < name.size {
    if year_first(name[at..]) is some(date) and date.start_of_day() <= now {
      latest = max(date.start_of_day(), latest else date.start_of_day())
    }

    at = max(name.skip(at, digits), at + 1)
  }

  latest
}

// Reads the 2027-01-05 or 20270105 that `text` starts with. This is stricter than the layouts,
// since it changes files' ages, and 2027.1.5 may well be a version.
fn year_first(text: [u8]) -> time.Date? {
  if text.skip(0, digits) < 4 { return none }
  gap = if text.get(4) is some('-' | '_' | '.') and text.get(7) == text.get(4) { 1 } else { 0 }
  (month_at, day_at) = (4 + gap, 6 + 2 * gap)
  date = try time.Date.of(
    try number_at(text, 0, 4),
    try number_at(text, month_at, 2),
    try number_at(text, day_at, 2),
  )

  if is_time_or_empty(text[day_at + 2..text.skip(day_at, digits)]) { date } else { none }
}

fn number_at(text: [u8], start: Size, size: Size) -> Int? {
  (try text.slice(start, start + size)).parse_digits(10)
}

// Whether digits read as HH, HHMM or HHMMSS, if there are any.
fn is_time_or_empty(number: [u8]) -> Bool {
  number.size is 0 | 2 | 4 | 6
    and number.chunks(2).all(pair => is_between(pair, 0, 59))
    and (number.is_empty() or is_between(number[..2], 0, 23))
}
