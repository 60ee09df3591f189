#!/bin/sh
# Checks the verdict that each album of a series is given, at the account's real size.
. "$(dirname "$0")/helpers.sh"

album='{title}/IMG_{photo}.jpg'
series="it's one of a series of batches"

# expect_albums COUNT VERDICT AGES looks for COUNT albums with that verdict. AGES is an extended
# regex for the line below it.
expect_albums() {
  found=$(grep -A2 '%  albums/.*/IMG_<n>.jpg$' out | grep -A1 -- "^ *$2\$" |
    grep -cE -- "^ *$3" || true)
  [ "$found" = "$1" ] || fail "$1 albums with '$2' and '$3', not $found,"
}

# The albums of the last four weeks share the gain.
expect_daily_albums() {
  expect_albums 28 "growing unchecked, by 20 files in four weeks: $series that stay" \
    'newest ([0-9]+ hours|(1?[0-9]|2[0-7]) days) old'
  expect_albums 12 "$abandoned" 'newest (2[89]|3[0-9]) days old'
}

fill "daily/albums/$album" 20 $(seq 0.1 39.1)
date_folders daily oldest
survey daily --limit 2000 --top 40
expect_text '841 100.0%  files seen'
expect_daily_albums
expect_text 'The account gains 21 files a day.'
expect_text 'A limit of 2,000 files would fill in 55 days.'

# Albums from the future take up slots, and are no part of the series.
fill "daily/albums/next-$album" 20 $(seq -5 -1)
date_folders daily oldest
survey daily --limit 2000 --top 45
expect_text '946 100.0%  files seen'
expect_albums 5 "$not_judged" '20 dated in the future'
expect_daily_albums
expect_text 'The account gains 21 files a day.'
expect_text 'A limit of 2,000 files would fill in 50 days.'

# One small album a month adds little to a large collection.
fill "monthly/albums/old-$album" 100 $(repeat 100 400)
fill "monthly/albums/$album" 10 1.1 31.1 61.1 91.1
date_folders monthly oldest
survey monthly --limit 11000
expect_text '10,145 100.0%  files seen'
expect_lines 11 '%  albums/.*/IMG_<n>.jpg$'
expect_albums 10 "$abandoned" 'newest 400 days old'
expect_albums 1 "steady: $series that gains under 5% a year" 'newest 26 hours old'
expect_text 'The account gains 11 files in four weeks.'
expect_text 'A limit of 11,000 files would fill in 2,176 days.'

# A young series that's under half of the account is taken for a cache.
fill 'young/site/page{number}.php' 20000 400
fill "young/albums/$album" 100 $(seq 0.1 4.1)
date_folders young oldest
survey young --limit 50000
expect_text '20,507 100.0%  files seen'
expect_albums 5 "$cleaned_up" newest
expect_ending 'The account gains 6 files in four weeks.' \
  'A limit of 50,000 files would last over a century.' \
  "If the steady families aren't held in check after all, it would fill in 294 days."
