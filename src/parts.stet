// Finds the parts of a name that are likely to differ from one file of a family to the next.
import ./dates

const digits = ascii_set("0123456789")
const letters = ascii_set_where(c => c.is_letter())

pub table Kind | label: Str {
  date         | "<date>"
  compact_date | "<date>"
  number       | "<n>"
}

pub data Part { kind: Kind, start: Size, end: Size } where start < end

// Returns the parts from left to right. They don't overlap.
pub fn find(name: [u8]) -> List<Part> {
  var parts = List<Part>(), at: Size = 0
  while at < name.size {
    if part_at(name, at) is some(part) {
      parts.push(part)
      at = part.end
    } else {
      at = max(name.skip(at, letters), at + 1)
    }
  }

  parts
}

fn part_at(name: [u8], start: Size) -> Part? {
  require start < name.size

  if dates.written_end(name, start) is some(end) { return Part { kind: :date, start, end } }
  number_at(name, start)
}

fn number_at(name: [u8], start: Size) -> Part? {
  require start < name.size

  end = name.skip(start, digits)
  if end == start { return none }
  Part {
    kind: if dates.is_compact(name[start..end]) { :compact_date } else { :number },
    start,
    end,
  }
}
