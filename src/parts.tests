fn marked(name: Str) -> Text {
  var text = "", at = 0
  for part in find(name) {
    text.add("{name[at..part.start]}{part.kind.label}")
    at = part.end
  }

  text + name[at..]
}

test marked {
  "index.php"                    => "index.php"
  "report7.txt"                  => "report<n>.txt"
  "photo-150x150.jpg"            => "photo-<n>x<n>.jpg"
  "core.1767657600"              => "core.<n>"
  "error-2027-01-06.log"         => "error-<date>.log"
  "log2027_1_6"                  => "log<date>"
  "dump.31.12.2026.sql"          => "dump.<date>.sql"
  "dump-12-31-2026.sql"          => "dump-<date>.sql"
  "shop.com-Jan-2027.gz"         => "shop.com-<date>.gz"
  "06 january 2027"              => "<date>"
  "2027-Jan"                     => "<date>"
  "shot-2027-01-06T12:30:45.png" => "shot-<date>T<n>:<n>:<n>.png"
  "backup_20270106.tar"          => "backup_<date>.tar"
  "backup_20270106123045.tar"    => "backup_<date>.tar"
  "order-20271306"               => "order-<n>"
  "2027-13-06"                   => "<n>-<n>-<n>"
  "2027-01_06"                   => "<n>-<n>_<n>"
  "mayor-2027"                   => "mayor-<n>"
  "résumé 2.pdf"                 => "résumé <n>.pdf"
}

test "the parts of any name are inside it, in order" (name: List<u8>) {
  var at = 0
  for part in find(name) {
    expect at <= part.start and part.end <= name.size
    at = part.end
  }
}
