// Finds the parts of a name that are likely to differ from one file of a family to the next.
import ./dates
import ./randomness

const digits = ascii_set("0123456789")
const letters = ascii_set_where(c => c.is_letter())
const alphanumerics = ascii_set_where(c => c.is_letter() or c.is_digit())
const hex_digits = ascii_set("0123456789abcdefABCDEF")

// Base64 and its relatives use these beside letters and digits.
const joiners = ascii_set("-_+=")
const min_token_size = 16

// Other random text hardly ever ends with this many hex digits. PHP's uniqid has 13.
const min_hash_size = 12

// Parts of one class can stand for each other in a family. A hash is sometimes all digits, and a
// counter sometimes reads as a date, so those can't be told apart in a single name.
pub type Class = date | uuid | flags | identifier

// Within a class, each kind includes those above it.
pub table Kind | label: Str | class: Class {
  date         | "<date>"   | :date
  uuid         | "<uuid>"   | :uuid
  flags        | "<flags>"  | :flags
  compact_date | "<date>"   | :identifier
  number       | "<n>"      | :identifier
  hex          | "<hex>"    | :identifier
  random       | "<random>" | :identifier
}

pub fn Kind.or_wider(self, other: Kind) -> Kind {
  if Int(other) > Int(self) { other } else { self }
}

// A message may have no flags.
pub data Part { kind: Kind, start: Size, end: Size }
  where start < end or (start == end and kind is :flags)

// Returns the parts from left to right. They don't overlap.
pub fn find(name: [u8], is_folder: Bool) -> List<Part> {
  if is_folder and is_shard(name) {
    return [Part { kind: kind_of(name), start: 0, end: name.size }]
  }

  if not is_folder and flags_part(name) is some(flags) {
    return scan(name[..flags.start]) + [flags]
  }

  scan(name)
}

fn scan(name: [u8]) -> List<Part> {
  var parts = List<Part>(), at: Size = 0
  while at < name.size {
    if part_at(name, at) is some(part) {
      parts.push(Part { ..part, start: padded_start(name, part) })
      at = part.end
    } else {
      at = max(name.skip(at, letters), at + 1)
    }
  }

  parts
}

// A day may be padded with a space, as in "Jan  6". One name can't show which spaces are always
// there, so they all go with the part, but for one that ends a word.
fn padded_start(name: [u8], part: Part) -> Size {
  if name.get(part.start - 1) != ' ' { return part.start }
  previous = name[..part.start].find_last_where(byte => byte != ' ') else return 0
  may_be_day = part.kind is :date or dates.is_beside_name(name, part.start, part.end)
  if not may_be_day { return part.start }
  previous + if alphanumerics.has(name[previous]) { 2 } else { 1 }
}

pub fn padding_size(text: [u8]) -> Size { text.skip(0, " ") }

// Caches spread their files over folders that are named for the start of a hash, such as "f/3a/".
fn is_shard(name: [u8]) -> Bool {
  (1 <= name.size <= 2 and name.is_ascii())
    or (3 <= name.size <= 4 and name.skip(0, hex_digits) == name.size)
}

// A mailbox ends each message's name with ":2," and a letter for each flag, such as S for seen.
fn flags_part(name: [u8]) -> Part? {
  start = 1 + try name.find_last_where(byte => not letters.has(byte))
  if name[..start].ends_with(":2,") { Part { kind: :flags, start, end: name.size } } else { none }
}

// The narrowest kind that describes the text of a part.
pub fn kind_of(padded: [u8]) -> Kind {
  text = padded[padding_size(padded)..]
  if text.skip(0, digits) == text.size {
    if dates.is_compact(text) { :compact_date } else { :number }
  } else if dates.named_end(text, 0) == text.size {
    :compact_date
  } else if text.skip(0, hex_digits) == text.size {
    :hex
  } else {
    :random
  }
}

fn part_at(name: [u8], start: Size) -> Part? {
  require start < name.size

  if dates.written_end(name, start) is some(end) { return Part { kind: :date, start, end } }
  if start == 0 and temporary_part(name) is some(part) { return part }

  is_inside_run = start > 0 and alphanumerics.has(name[start - 1])
  if not is_inside_run {
    if uuid_end(name, start) is some(end) { return Part { kind: :uuid, start, end } }
    if hash_after_word(name, start) is some(part) { return part }
    if identifier_end(name, start) is some(end) {
      return Part { kind: kind_of(name[start..end]), start, end }
    }
  }

  end = dates.named_end(name, start) else name.skip(start, digits)
  if end > start { Part { kind: kind_of(name[start..end]), start, end } } else { none }
}

fn uuid_end(name: [u8], start: Size) -> Size? {
  require start < name.size

  var at: Size = start
  for index, size in [8, 4, 4, 4, 12] {
    if index > 0 {
      if name.get(at) != '-' { return none }
      at += 1
    }

    end = name.skip(at, hex_digits)
    if end - at != size { return none }
    at = end
  }

  at
}

// Finds the hash in a run such as "export5f3a9c1b2d4e6". A word's last letters go with the hash if
// they could be hex digits, so that all of a family's names are cut at the same place.
fn hash_after_word(name: [u8], word_start: Size) -> Part? {
  require word_start < name.size

  word_end = name.skip(word_start, letters)
  last_letter = try name[word_start..word_end].find_last_where(byte => not hex_digits.has(byte))
  (start, end) = (word_start + last_letter + 1, name.skip(word_end, alphanumerics))
  is_hash = end - start >= min_hash_size and kind_of(name[word_end..end]) is :hex
  if is_hash { Part { kind: :hex, start, end } } else { none }
}

// If a hash or a random name starts at `start`, returns its end.
fn identifier_end(name: [u8], start: Size) -> Size? {
  require start < name.size

  if is_session_with_comma(name, start) { return name.size }
  if token_end(name, start) is some(end) { return end }

  end = name.skip(start, alphanumerics)
  run = name[start..end]
  if is_timestamp(run) { return none }
  is_identifier =
    randomness.looks_hexadecimal(run) or randomness.looks_random(run) or looks_like_mkstemp(run)
  if is_identifier { end } else { none }
}

// PHP's ids have at least 22 characters, and may have commas, which elsewhere separate fields.
fn is_session_with_comma(name: [u8], start: Size) -> Bool {
  require start < name.size

  name[..start] == "sess_"
    and name.size - start >= 22
    and name.has(',')
    and name[start..].all(byte => alphanumerics.has(byte) or byte is ',' | '-')
}

// The C library draws six letters and digits, too few to judge by their pairs. But few words have a
// capital in the middle, unless they're all capitals. Letters and then digits may be a counter.
fn looks_like_mkstemp(run: [u8]) -> Bool {
  if run.size != 6 { return false }
  word_end = run.skip(0, letters)
  is_counter = word_end < run.size and run.skip(word_end, digits) == run.size
  run[1..].any(byte => byte is 'A'..='Z')
    and not run.all(byte => byte is 'A'..='Z')
    and not is_counter
}

// 20270106T123045Z has enough odd pairs to pass for random.
fn is_timestamp(run: [u8]) -> Bool { run.get(8) == 'T' and dates.is_compact(run[..8]) }

// These programs draw so few characters that many of their names could pass for words.
table Temporary | prefix: Str | drawn: Size {
  php_upload    | "php"       | 6
  python        | "tmp"       | 8
  mktemp        | "tmp."      | 10
}

// The prefix is no part of it, since that tells one program's files from another's.
fn temporary_part(name: [u8]) -> Part? {
  for maker in Temporary.all {
    rest = name.strip_prefix(maker.prefix) else continue
    (drawn, _) = rest.cut('.')
    if drawn.size == maker.drawn and drawn.all(byte => alphanumerics.has(byte) or byte == '_') {
      return Part { kind: :random, start: maker.prefix.size, end: maker.prefix.size + drawn.size }
    }
  }

  none
}

// A token in mixed case may have joiners anywhere in it, so it runs until a word or another mark.
// Of the joiners next to a word, one is left to separate the two.
fn token_end(name: [u8], start: Size) -> Size? {
  require start < name.size

  var end: Size = start
  loop {
    run_start = name.skip(end, joiners)
    run_end = name.skip(run_start, alphanumerics)
    if randomness.looks_like_word(name[run_start..run_end]) {
      end = max(run_start - 1, start)
      break
    }

    end = run_end
    if run_end == run_start { break }
  }

  token = name[start..end]
  is_token = token.size >= min_token_size
    and token.any(byte => byte is 'a'..='z')
    and token.any(byte => byte is 'A'..='Z')
    and randomness.looks_random(token)
  if is_token { end } else { none }
}
