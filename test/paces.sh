#!/bin/sh
# Checks the first forecast for accounts whose files don't come evenly under one name, at their real
# size.
. "$(dirname "$0")/helpers.sh"

# expect_forecast GAIN DAYS gives the account's gain a day, and the first forecast.
expect_forecast() {
  expect_text "The account gains $1 files a day."
  grep -q "^A limit of .* files would fill in $2 days.\$" out || fail "$2 days"
}

# expect_gain_in FOLDER GAIN looks for GAIN files a day among the families and entries below FOLDER.
expect_gain_in() {
  awk -v folder="$1" -v least="$2" '
    $2 ~ /%$/ { is_below = index($3, folder) == 1 }
    is_below && match($0, /(by|gaining) [0-9]+ files a day/) {
      split(substr($0, RSTART), words, " ")
      gain += words[2]
    }
    END { exit gain < least }
  ' out || fail "$2 files a day in $1"
}

# Ten pictures a day, each with ten thumbnails.
fill 'shop/uploads/{words}.jpg' 10 $(seq 0.1 99.1)
for width in $(seq 100 100 1000); do
  fill "shop/uploads/{words}-${width}x300.jpg" 10 $(seq 0.1 99.1)
done
date_folders shop oldest
for top in 10 1; do
  survey shop --limit 20000 --top $top
  expect_text '11,001 100.0%  files seen'
  expect_forecast 110 81
  expect_gain_in uploads/ 99
done

# One new album a day.
fill 'large/albums/{title}/IMG_{photo}.jpg' 100 $(seq 0.1 199.1)
date_folders large oldest
survey large --limit 50000
expect_text '20,201 100.0%  files seen'
expect_forecast 101 295
expect_gain_in albums/ 91
fill 'small/albums/{title}/IMG_{photo}.jpg' 15 $(seq 0.1 199.1)
date_folders small oldest
survey small --limit 50000
expect_forecast 16 2,924

# Albums that stopped long ago add nothing, and nor does one more.
fill 'stopped/albums/{title}/IMG_{photo}.jpg' 100 $(seq 60.1 259.1)
date_folders stopped oldest
survey stopped --limit 50000
expect_text "A limit of 50,000 files wouldn't fill."
fill 'stopped/albums/wedding/IMG_{photo}.jpg' 100 3.1
date_folders stopped oldest
survey stopped --limit 50000
expect_text 'The account gains 1 file in four weeks.'

# Nor do a lone album and a small cache, beside an old site. Only their three folders count.
fill 'quiet/site/page{number}.php' 20000 400.1
fill 'quiet/albums/{title}/IMG_{photo}.jpg' 100 3.1
fill 'quiet/tmp/sess_{hex}' 1 $(seq 0 0.002 0.998)
date_folders quiet oldest
survey quiet --limit 50000
grep -A1 -F 'tmp/sess_<hex>' out | grep -q ' steady: ' || fail 'steady sessions'
expect_text 'The account gains 3 files in four weeks.'

fill_with_monthly_invoices() {
  fill "$1/invoices/invoice-1{number:05}.pdf" 3000 $(seq -f 2026-%02g-01T12:00:00 12)
}

# A monthly job, and one more file. This needs a clock in 2027 or later.
fill_with_monthly_invoices monthly
fill monthly/invoices/invoice-200000.pdf 1 2026-12-29T12:00:00
date_folders monthly oldest
survey monthly --limit 50000 --as-of 2026-12-30
expect_text '36,002 100.0%  files seen'
expect_text 'growing unchecked, by 100 files a day'
expect_forecast 100 139

# The same job, and one more file every day. On the 28th, its last batch is in the four weeks.
fill_with_monthly_invoices daily
fill 'daily/invoices/invoice-2{number:05}.pdf' 1 $(days_to 2026-12-31T12:00:00 365)
date_folders daily oldest
for day_and_pace in 28:108 29:101 30:101 31:101; do
  survey daily --as-of "2026-12-${day_and_pace%:*}"
  expect_text "growing unchecked, by ${day_and_pace#*:} files a day"
done

# A factory that has slowed down keeps its slower pace, and a weekly job keeps its average.
fill 'slowed/tmp/sess_{hex}' 10 $(seq 0.1 39.1)
fill 'slowed/tmp/sess_{hex}' 500 $(seq 40.1 99.1)
date_folders slowed oldest
survey slowed --limit 50000
expect_forecast 10 1,959
fill 'weekly/tmp/sess_{hex}' 700 $(seq 0.1 7 133.1)
date_folders weekly oldest
survey weekly --limit 50000
expect_forecast 100 359

# Daily copies of a site whose files are named by words, which keep their dates.
fill 'copied/site/{words}.php' 1000 400.1
mkdir copied/backups
today=$(date -u +%F)
for days in $(seq 0 19); do
  cp -a copied/site "copied/backups/$(date -u -d "$today - $days days" +%F)"
  date_folders copied oldest
  survey copied --limit 100000
  case $((days + 1)) in
    9) expect_forecast 1,000 89 ;;
    10) expect_forecast 1,001 88 ;;
    15) expect_text '16,017 100.0%  files seen'; expect_forecast 1,001 83 ;;
    19) expect_forecast 1,001 79 ;;
    20) expect_forecast 1,001 78 ;;
  esac
done

# A factory that was blocked for three weeks, and has started again.
fill 'restarted/tmp/sess_{hex}' 200 $(seq 0.1 13.1)
fill 'restarted/tmp/sess_{hex}' 200 $(seq 35.1 94.1)
date_folders restarted oldest
survey restarted --limit 50000
expect_text '14,801 100.0%  files seen'
expect_text 'growing unchecked, by 200 files a day'
expect_forecast 200 175

# A quarterly job looks abandoned, as README.md warns.
fill 'quarterly/tmp/sess_{hex}' 300 $(seq 40.1 91 677.1)
date_folders quarterly oldest
survey quarterly --limit 50000
expect_text '2,401 100.0%  files seen'
expect_entry 2,400 'tmp/sess_<hex>' "$abandoned"
expect_ending "A limit of 50,000 files wouldn't fill."

# It also warns that one stuck old file makes a cleaned cache look growing.
fill 'stuck/site/page{number}.php' 7000 400
fill 'stuck/tmp/sess_{hex}' 3000 0.1
date_folders stuck oldest
survey stuck --limit 50000
expect_text '10,002 100.0%  files seen'
expect_entry 3,000 'tmp/sess_<hex>' "$cleaned_up"
expect_ending 'A limit of 50,000 files would last over a century.' \
  "If the steady families aren't held in check after all, it would fill in 13 days."
fill 'stuck/tmp/sess_{hex}' 1 300
date_folders stuck oldest
survey stuck --limit 50000
expect_entry 3,001 'tmp/sess_<hex>' "growing unchecked, by 3,000 files a day: $piling_up"
expect_ending 'The account gains 3,000 files a day.' 'A limit of 50,000 files would fill in 13 days.'
