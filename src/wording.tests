test "a name can't steer the terminal" {
  expect escaped("résumé 1.pdf") == "résumé 1.pdf"
  expect escaped(['a', '\n', 0x1b, '[', 0xff, '\\']) == `a\x0a\x1b[\xff\\`
  expect escaped([0xe2, 0x80, 0xae]) == `\xe2\x80\xae`  // This reverses the text that follows.
}

test "no name shows an unsafe character" (name: List<u8>) {
  expect escaped(name).char_list().all(char => not char.is_unsafe_to_print())
}

test age {
  59s       => "0 minutes"
  119m      => "119 minutes"
  47h       => "47 hours"
  day * 729 => "729 days"
  day * 730 => "2 years"
}

test pace {
  1      => "1 file in four weeks"
  28     => "1 file a day"
  42     => "2 files a day"
  56_000 => "2,000 files a day"
}
