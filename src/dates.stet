// Recognizes dates in file names.
import time

const digits = ascii_set("0123456789")
const letters = ascii_set_where(c => c.is_letter())
const separators = ascii_set("-_. ")

const weekdays: [Str; 7] = [
  "Monday", "Tuesday", "Wednesday", "Thursday", "Friday", "Saturday", "Sunday",
]

type Field = year | month | month_name | day

// Longer layouts come first, so that "Jan-06-2027" is read whole.
const layouts: List<List<Field>> = [
  [:year, :month, :day],
  [:day, :month, :year],
  [:month, :day, :year],
  [:month_name, :year],
  [:year, :month_name],
]

// If a date with separators, such as 2027-01-06 or Jan-2027, starts at `start`, returns its end.
pub fn written_end(name: [u8], start: Size) -> Size? {
  require start <= name.size

  // Most names hold no date, and this spares them the layouts.
  first_end = field_end(name, start)
  separator = try name.get(first_end)
  if not separators.has(separator) { return none }

  for layout in layouts {
    if layout_end(name, start, layout, separator) is some(end) { return end }
  }

  none
}

fn layout_end(name: [u8], start: Size, layout: [Field], separator: u8) -> Size? {
  require start <= name.size

  var at: Size = start
  for index, field in layout {
    if index > 0 {
      if name.get(at) != separator { return none }
      at += 1
    }

    end = field_end(name, at)
    if not field.accepts(name[at..end]) { return none }
    at = end
  }

  at
}

fn field_end(name: [u8], start: Size) -> Size {
  require start <= name.size

  max(name.skip(start, digits), name.skip(start, letters))
}

fn Field.accepts(self, text: [u8]) -> Bool {
  match self {
    :year => text.size == 4 and is_between(text, 1970, 2099)
    :month => (text.size <= 2 and is_between(text, 1, 12)) or is_month_name(text)
    :month_name => is_month_name(text)
    :day => text.size <= 2 and is_between(text, 1, 31)
  }
}

fn is_between(text: [u8], low: Int, high: Int) -> Bool {
  text.parse_digits(10) is some(number) and low <= number <= high
}

fn is_month_name(text: [u8]) -> Bool { is_named_in(time.month_names, text) }

// In full, or by its first three letters.
fn is_named_in(names: [Str], text: [u8]) -> Bool {
  text.size >= 3
    and names.any(
      name => text.equals_no_case_ascii(name) or text.equals_no_case_ascii(name.first_bytes(3))
    )
}

// If the name of a month or a weekday starts at `start`, returns its end. Any digits that touch it
// belong to it, as in 06Jan2027.
pub fn named_end(name: [u8], start: Size) -> Size? {
  require start <= name.size

  word_start = name.skip(start, digits)
  word_end = name.skip(word_start, letters)
  word = name[word_start..word_end]
  if is_month_name(word) or is_named_in(weekdays, word) {
    name.skip(word_end, digits)
  } else {
    none
  }
}

// Whether a number reads as YYYYMMDD, which hours, minutes and seconds may follow.
pub fn is_compact(number: [u8]) -> Bool {
  number.size is 8 | 10 | 12 | 14
    and Field.year.accepts(number[..4])
    and Field.month.accepts(number[4..6])
    and Field.day.accepts(number[6..8])
}
