// Puts names and amounts into words.
import ./ages { day }
import ./pacing { pace_days }

// Whoever can write in the account chooses its names, so none may steer the terminal or forge a
// line. The escapes are those of a shell's $'…' quotes.
pub fn escaped(name: [u8]) -> Text {
  var text = "", at = 0
  while at < name.size {
    if name.decode_char(at) is some((char, size)) and not char.is_unsafe_to_print() {
      if char == '\\' { text.push('\\') }
      text.push_char(char)
      at += size
    } else {
      text.add("\\x{name[at].hex(2)}")
      at += 1
    }
  }

  text
}

pub fn counted(number: Int, noun: Str) -> Text {
  "{number.with_commas()} {noun}{if number == 1 { "" } else { "s" }}"
}

pub fn age(duration: Duration) -> Text {
  if duration >= day * 730 { return counted(duration / (day * 365), "year") }
  if duration >= day * 2 { return counted(duration / day, "day") }
  if duration >= 2h { return counted(duration / 1h, "hour") }
  counted(duration / 1m, "minute")
}

pub fn pace(files: Size) -> Text {
  if files < pace_days { return "{counted(files, "file")} in four weeks" }
  "{counted((files + pace_days / 2) / pace_days, "file")} a day"
}

pub fn share(part: Int, whole: Int) -> Text {
  if whole == 0 { "" } else { "{(100.0 * F64(part) / F64(whole)).to_fixed(1)}%" }
}
