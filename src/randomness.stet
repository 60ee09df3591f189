// Tells text that a program drew at random from text that a person chose.

// For each letter from a to z, the letters that commonly follow it in words and abbreviations.
const common_followers: [Str; 26] = [
  "bcdfgiklmnprstuvwxy", "abeilorsuy", "acehiklorstuy", "abdegilorsuy", "abcdefgilmnopqrstvwxy",
  "aefilortuy", "aeghilnorsu", "aeiortu", "abcdefglmnoprstvxz", "aosu",
  "aeisu", "adeilostuy", "abeilmopsu", "acdefgiknostuvy", "abcdfgiklmnoprstuvwx",
  "adehiloprstuy", "u", "acdegiklmnorstuvy", "acehiklmopqstuwy", "acehilmorstuy",
  "abcdegilmnprst", "aeio", "aehions", "ept", "lmnops",
  "aeio",
]

// Whether a person would seldom write `second` right after `first`. Both are letters or digits.
fn is_odd_pair(first: u8, second: u8) -> Bool {
  if first.is_digit() or second.is_digit() { return first.is_digit() != second.is_digit() }
  if first is 'a'..='z' and second is 'A'..='Z' { return true }
  not common_followers[first.lower_ascii() - 'a'].bytes.has(second.lower_ascii())
}

data Pairs { all: Int = 0, odd: Int = 0 }

// Pairs of digits are left out, so that a counter's length can't change the outcome.
fn count_pairs(text: [u8]) -> Pairs {
  var pairs = Pairs {}
  for at in 1..text.size {
    (first, second) = (text[at - 1], text[at])
    if not is_alphanumeric(first) or not is_alphanumeric(second) { continue }
    if first.is_digit() and second.is_digit() { continue }
    pairs.all += 1
    if is_odd_pair(first, second) { pairs.odd += 1 }
  }

  pairs
}

fn is_alphanumeric(byte: u8) -> Bool { byte.is_letter() or byte.is_digit() }

// About one pair in ten is odd in words, and six or more in ten are in random text.
pub fn looks_random(text: [u8]) -> Bool {
  pairs = count_pairs(text)
  pairs.odd >= 3 and 3 * pairs.odd >= pairs.all
}

// Whether the text is three letters or more, all in lower case after the first, that could well
// be a word.
pub fn looks_like_word(text: [u8]) -> Bool {
  text.size >= 3
    and text[0].is_letter()
    and text[1..].all(byte => byte is 'a'..='z')
    and 4 * count_pairs(text).odd < text.size
}

// Without a digit, it takes more letters than words such as "feed" and "added" have.
pub fn looks_hexadecimal(text: [u8]) -> Bool {
  text.all(byte => byte.to_digit(16) is not none)
    and (text.size >= 6 or text.any(byte => byte.is_digit()))
}
