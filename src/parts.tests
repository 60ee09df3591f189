import random

// A name that ends with a slash is a folder's.
fn marked(path: Str) -> Text {
  name = path.trim_suffix("/")
  var text = "", at = 0
  for part in find(name, path.ends_with("/")) {
    text.add("{name[at..part.start]}{part.kind.label}")
    at = part.end
  }

  text + path[at..]
}

test marked {
  "index.php"                    => "index.php"
  "report7.txt"                  => "report<n>.txt"
  "photo-150x150.jpg"            => "photo-<n>x<n>.jpg"
  "core.1767657600"              => "core.<n>"
  "error-2027-01-06.log"         => "error-<date>.log"
  "log2027_1_6"                  => "log<date>"
  "dump.31.12.2026.sql"          => "dump.<date>.sql"
  "dump-12-31-2026.sql"          => "dump-<date>.sql"
  "shop.com-Jan-2027.gz"         => "shop.com-<date>.gz"
  "06 january 2027"              => "<date>"
  "2027-Jan"                     => "<date>"
  "shot-2027-01-06T12:30:45.png" => "shot-<date>T<n>:<n>:<n>.png"
  "backup_20270106.tar"          => "backup_<date>.tar"
  "backup_20270106123045.tar"    => "backup_<date>.tar"
  "order-20271306"               => "order-<n>"
  "2027-13-06"                   => "<n>-<n>-<n>"
  "2027-01_06"                   => "<n>-<n>_<n>"
  "mayor-2027"                   => "mayor-<n>"
  "résumé 2.pdf"                 => "résumé <n>.pdf"
}

test marked {
  "sess_8f14e45fceea167a5a36dedd4bea2543"  => "sess_<hex>"
  "sess_k3j9vq0d8h2mfl5ap7r1tcu6be"        => "sess_<random>"
  "job-123e4567-e89b-12d3-a456-426614174000.log" => "job-<uuid>.log"
  "cache_-x7Q_b2-ZkP9wLm3Rt8vYq_thumb.png" => "cache_<random>_thumb.png"
  "20270106T123045Z.json"                  => "<date>T<n>Z.json"
  "1767657600.M20046P2137.mail,S=4061:2,"  => "<n>.<random>.mail,S=<n>:<n>,<flags>"
  "phpBanana"                              => "php<random>"
  "tmpa_banana.txt"                        => "tmp<random>.txt"
  "img.ILhnea"                             => "img.<random>"
  "IMG123.JPG"                             => "IMG<n>.JPG"
  "ff/"                                    => "<hex>/"
  "x/"                                     => "<random>/"
  "07/"                                    => "<n>/"
}

test "names that people chose are left alone" {
  name = each(
    "class-wp-customize-nav-menu-item-setting.php",
    "AbstractRequestHandlerFactory.php",
    "My_Summer_Holiday_Photos.zip",
    "feed.xml",
    "README.md",
    "public_html/",
    "thumbnails/",
    "ff",
  )

  expect marked(name) == name
}

// Real generators of names, and how many in a thousand of their names may miss the usual template.
table Maker | prefix: Str | alphabet: Str                      | size: Size | expected: Str   | misses: Int {
  session   | "sess_"     | "0123456789abcdefghijklmnopqrstuv" | 26         | "sess_<random>" | 1
  md5       | "wp-"       | "0123456789abcdef"                 | 32         | "wp-<hex>"      | 0
  laravel   | ""          | base62                             | 40         | "<random>"      | 0
  mktemp    | "tmp."      | base62                             | 10         | "tmp.<random>"  | 0
  upload    | "php"       | base62                             | 6          | "php<random>"   | 0
  mkstemp   | "img."      | base62                             | 6          | "img.<random>"  | 50
  short     | "lock."     | base62                             | 8          | "lock.<random>" | 30
  lowercase | "job_"      | "abcdefghijklmnopqrstuvwxyz"       | 16         | "job_<random>"  | 30
  base64    | "file_"     | base64                             | 22         | "file_<random>" | 30
}

const base62 = "0123456789abcdefghijklmnopqrstuvwxyzABCDEFGHIJKLMNOPQRSTUVWXYZ"
const base64 = base62 + "-_"

test "nearly all of a generator's names get the same template" {
  maker = each(Maker.all)
  var rng = random.new(1), misses = 0
  for _ in 0..1000 {
    drawn = List.filled_by(maker.size, _ => maker.alphabet[rng.below(maker.alphabet.size)])
    if marked("{maker.prefix}{drawn.utf8_lossy()}") != maker.expected { misses += 1 }
  }

  expect misses <= maker.misses
}

test "the parts of any name are inside it, in order" (name: List<u8>, is_folder: Bool) {
  var at = 0
  for part in find(name, is_folder) {
    expect at <= part.start and part.end <= name.size
    at = part.end
  }
}
