import random
import time

fn shape_of(path: Str) -> Shape {
  var names = path.trim_suffix("/").split('/').map(name => copy name.bytes)
  name = names.pop() else panic("a path has a name")
  Shape.of_folder(Trail { names }).child(name, path.ends_with("/"))
}

// Returns the template of paths that are separated by spaces, or none if they aren't one family.
fn template_of(paths: Str) -> Text? { template_of_all(paths.words().map(path => copy path)) }

fn template_of_all(paths: [Text]) -> Text? {
  members = paths.map(path => shape_of(path))
  var template = Template.of(members[0])
  for member in members {
    if member.key != members[0].key { return none }
    template.widen(member)
  }

  template.bytes().utf8_lossy()
}

test template_of {
  "logs/2026-12-31.log logs/2027-01-06.log" => "logs/<date>.log"
  "a-Jan-2026.gz a-Jan-2027.gz"             => "a-<date>.gz"
  "php8/db/job1.mp3 php8/db/job22.mp3"      => "php8/db/job<n>.mp3"
  "c/00/0a1b2c3d c/ff/12345678"             => "c/<hex>/<hex>"
  "c/00/ c/ff/"                             => "c/<hex>/"
  "db20261231.sql db20270106.sql"           => "db<date>.sql"
  "order-20270106 order-20270199"           => "order-<n>"
  "f1 f20 f300000"                          => "f<n>"
  "phpA7bQx2 phpzzK1mn phpBanana"           => "php<random>"
  "tmp.aB3dE5gH7j tmp.Zy9xW8vU7t"           => "tmp.<random>"
  "sess_8f14e45fceea167a sess_k3j9vq0d8h2m" => "sess_<random>"
  "logs/1.log mail/1.log"                   => none
  "1.log 1.txt"                             => none
  "job1 job1/"                              => none
  "job1 job<n>"                             => none
  "2027-01-06.log 17.log"                   => none
}

test "neither a month's name nor a comma in a session's id splits a family" {
  expect template_of("log_30-Nov-26.txt log_01-Dec-26.txt") == "log_<n>-<date>-26.txt"
  expect template_of("2026/July/1.log 2026/June/2.log") == "2026/<date>/<n>.log"
  expect template_of("sess_k3J9vq0D8h2mFl5ap7R1tcu6be sess_Zy9xW8,U7tq0D8h2mFl5ap7R1t")
    == "sess_<random>"
}

test "a mailbox is one family, whatever its messages' flags" {
  flags = ["", "S", "RS", "FS", "ST", "Sab"]
  messages = List.filled_by(600, number => {
    unique = "{1_767_657_600 + 977 * number}.M{20_046 + 31 * number}P{2137 + number}"
    "mail/cur/{unique}.mail,S={4061 + 7 * number}:2,{flags[number % 6]}"
  })

  expect template_of_all(messages) == "mail/cur/<n>.M<random>.mail,S=<n>:2,<flags>"
}

type LetterNumber = Int where 0 <= it < 52
type Flags = drawn(List<LetterNumber>) | like_a_month | like_a_hash

fn Flags.letters(self) -> Text {
  match self {
    :drawn(numbers) => numbers.map(number => base62[10 + number]).utf8_lossy()
    :like_a_month => "Sep"
    :like_a_hash => "DFabcd"
  }
}

test "no flags tell two messages apart, and they're shown as they are unless they vary" (
  name: Text,
  first: Flags,
  second: Flags,
) {
  (one, other) = (first.letters(), second.letters())
  template = template_of_all(["{name}:2,{one}", "{name}:2,{other}"])
  expect template == "{name}:2,{if one == other { one } else { "<flags>" }}"
}

test "only letters that close a file's name are flags" {
  expect template_of(each("a:2,S/ a:2,R/", "a:2,S.txt a:2,R.txt", "a:1,S a:1,R", "a2,S a2,R"))
    is none
}

test "a session's lock isn't taken for a session" {
  expect template_of("sess_8f14e45fceea167a5a36de sess_8f14e45fceea167a5a36de-lock") is none
}

test "two programs that share a folder aren't one family" {
  expect template_of("phpA7bQx2 tmpk3j9vq_d") is none
  expect template_of("cache8f14e45fceea167a export5f3a9c1b2d4e6") is none
}

const hex = "0123456789abcdef"
const base36 = "0123456789abcdefghijklmnopqrstuvwxyz"
const base62 = base36 + "ABCDEFGHIJKLMNOPQRSTUVWXYZ"
const session_marks = base62 + ",-"

// Programs that put a word of their own right before the text that they draw.
table Program | prefix: Str | alphabet: Str | size: Size {
  php         | "php"       | base62        | 6
  python      | "tmp"       | base36        | 8
  mktemp      | "tmp."      | base62        | 10
  uniqid      | "export"    | hex           | 13
  md5         | "cache"     | hex           | 32
  sha1        | "session"   | hex           | 40
  php_session | "sess_"     | session_marks | 26
  bare_hash   | ""          | hex           | 32
}

fn keys_of(program: Program) -> List<List<u8>> {
  var rng = random.new(1)
  List.filled_by(500, _ => {
    drawn = List.filled_by(program.size, _ => program.alphabet[rng.below(program.alphabet.size)])
    shape_of("{program.prefix}{drawn.utf8_lossy()}").key
  })
}

test "nearly all of a program's names are one family, and none is in another program's" {
  var taken = Set<List<u8>>()
  for program in Program.all {
    keys = keys_of(program)
    expect keys.any(key => keys.count(other => other == key) >= 495)
    expect not keys.any(key => taken.has(key))
    taken.extend(keys)
  }
}

test "a counter after a word is in one family, however long it gets" (number: Size) {
  word = each("cache", "upload", "export", "tmp", "php")
  expect shape_of("{word}{number}").key == shape_of("{word}1").key
}

// As strftime writes it.
fn dated(format: Str, date: time.Date) -> Text {
  month = time.month_names[date.month - 1]
  weekdays = ["Sunday", "Monday", "Tuesday", "Wednesday", "Thursday", "Friday", "Saturday"]
  weekday = weekdays[date.weekday() % 7]
  format
    .replace("%Y", "{date.year}")
    .replace("%y", (date.year % 100).zero_pad(2))
    .replace("%m", date.month.zero_pad(2))
    .replace("%d", date.day.zero_pad(2))
    .replace("%e", "{date.day}".pad_start(2))
    .replace("%-d", "{date.day}")
    .replace("%B", month)
    .replace("%b", month.first_bytes(3))
    .replace("%^b", month.first_bytes(3).upper_ascii())
    .replace("%A", weekday)
    .replace("%a", weekday.first_bytes(3))
}

fn daily_names(format: Str, count: Size) -> List<Text> {
  List.filled_by(
    count,
    days => dated(format, time.date(Moment.from_seconds(1_800_000_000) - 24h * days)),
  )
}

test "a day that's padded with a space doesn't split a family" {
  names = daily_names("logs/report %b %e %Y.txt", 300)
  expect names.has("logs/report Dec 26 2026.txt") and names.has("logs/report Jan  6 2027.txt")
  expect template_of_all(names) == "logs/report <date>.txt"
}

test "a year of a daily job's files is one family, however it writes the date" {
  format = each(
    "%Y-%m-%d.log",
    "%d.%m.%Y.log",
    "db%Y%m%d.sql",
    "%m-%d-%y.log",
    "%d-%b-%Y.log",
    "%d-%b-%y.log",
    "log_%d%b%Y.txt",
    "%d%^b%y.csv",
    "%b%d.log",
    "backup%d%b%Y.zip",
    "Report %B %d, %Y.pdf",
    "%Y/%B/%d.log",
    "%Y/%b/%d.log",
    "%A_%Y-%m-%d.tar",
    "dump %a %b %d 12:00:00 UTC %Y.sql",
  )

  expect Set.of(daily_names(format, 365).map(name => shape_of(name).key)).size == 1
}

test "however a day is padded, a year of them is one family, with the template that zeros give" {
  prefix = each("", "log ", "log_", "log - ", "%a, ", "old logs/")
  layout = each(
    "%b %d %Y",
    "%B %d, %Y",
    "%b. %d",
    "%b-%d",
    "%a %b %d 12:00:00 UTC %Y",
    "%d %b %Y",
    "%d %B",
    "%d-%b-%y",
    "%d%b%Y",
    "%d.%m.%Y",
    "%m-%d-%Y",
    "%Y-%m-%d",
    "%Y %b %d",
    "%a, %d",
    "%Y/%m/%d",
  )

  format = "{prefix}{layout}.txt"
  with_zeros = template_of_all(daily_names(format, 365))
  expect with_zeros is not none
  expect template_of_all(daily_names(format.replace("%d", each("%e", "%-d")), 365)) == with_zeros
}

test "spaces that aren't before a day still tell families apart" {
  (one, other) = each(
    ("job  6.txt", "job 26.txt"),
    ("job_ 6.txt", "job_26.txt"),
    ("Jan  notes.txt", "Jan notes.txt"),
    ("log 26 Jan.txt", "log26 Jan.txt"),
  )

  expect template_of_all([one, other]) is none
}

table Name | text: Str {
  counter  | "7"
  date     | "20270106"
  dump     | "db20270106"
  database | "db1"
  month    | "dec"
  hash     | "deadbeef"
  drawn    | "dX9kQ2zP"
}

test "a template doesn't depend on the order of its members" (first: Name, rest: List<Name>) {
  names = ([first] + rest).map(name => name.text)
  expect template_of(names.join(" ")) is not none
  expect template_of(names.join(" ")) == template_of(names.reversed().join(" "))
}

test "folders that a trail leaves out are marked" {
  shape = Shape.of_folder(Trail { names: ["deep"], is_cut: true }).child("file", false)
  expect shape.path == "deep/<more>/file"
  expect shape.key != shape_of("deep/<more>/file").key
}
