// Helps the tests to make files on a fake disk. Paths start below the account's top folder.
import file_details
import system { FakeDisk }
import ./ages { day }

with Fs, Disk, FileInfo, FileControl = FakeDisk.new()

pub fn set_date(path: Str, date: Moment, top: Path = "top") {
  file = top.inside(path.trim_suffix("/")) else panic("it's inside")
  file_time = system.FileTime.of(date)
  file_details.set_times(file, file_time, file_time)
}

pub fn make_file(path: Str, date: Moment) {
  Fs.files["top/{path}"] = []
  set_date(path, date)
}

// It's an hour more than that, so that it isn't on the boundary between two ages.
pub fn days_ago(days: Int) -> Moment { Clock.now() - day * days - 1h }

// No two numbers give names of one family.
pub fn worded(number: Int) -> Text {
  words = ["red", "lamp", "kitchen", "table", "garden", "window", "blue", "chair", "river", "stone"]
  "{number.zero_pad(4)}".bytes.map(digit => words[digit - '0']).join("-")
}
