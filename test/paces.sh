#!/bin/sh
# Checks the first forecast for accounts whose files don't come evenly under one name, at their real
# size.
set -eu

# fill PATTERN EACH NEWEST OLDEST [STEP] makes EACH files at every STEPth age from NEWEST to OLDEST
# days, and a tenth. In PATTERN, {words} differs for each file and {album} for each day, and neither
# forms a family. {number} is a counter, {photo} is one that starts each day at 1000, and {hex} is
# 32 random hex digits.
fill() {
  python3 - "$@" <<'PYTHON'
import os, sys, time
pattern = sys.argv[1]
each, newest, oldest, step = map(int, (sys.argv[2:] + [1])[:4])
words = "red lamp kitchen table garden window blue chair river stone".split()
worded = lambda number: "-".join(words[int(digit)] for digit in f"{number:04}")
now = time.time()
for days in range(newest, oldest + 1, step):
    for at in range(each):
        number = (days - newest) * each + at
        path = pattern.format(
            words=worded(number), album=worded(days), number=number, photo=1000 + at,
            hex=os.urandom(16).hex())
        os.makedirs(os.path.dirname(path), exist_ok=True)
        os.mknod(path)
        date = now - (days + 0.1) * 86400
        os.utime(path, (date, date))
PYTHON
}

# survey FOLDER OPTIONS makes each folder as old as the oldest file below it first.
survey() {
  python3 - "$1" <<'PYTHON'
import os, sys
for folder, subfolders, files in os.walk(sys.argv[1], topdown=False):
    date = min(os.stat(f"{folder}/{name}").st_mtime for name in subfolders + files)
    os.utime(folder, (date, date))
PYTHON
  "$PROGRAM" "$@" > out
}

fail() { echo "expected $1 in: $(cat out)"; exit 1; }

expect_text() { grep -qF -- "$1" out || fail "'$1'"; }

# expect_forecast GAIN DAYS gives the account's gain a day, and the first forecast.
expect_forecast() {
  expect_text "The account gains $1 files a day."
  grep -q "^A limit of .* files would fill in $2 days.\$" out || fail "$2 days"
}

# expect_gain_in FOLDER GAIN looks for GAIN files a day among the families and entries below FOLDER.
expect_gain_in() {
  awk -v folder="$1" -v least="$2" '
    $2 ~ /%$/ { is_below = index($3, folder) == 1 }
    is_below && match($0, /(by|gaining) [0-9]+ files a day/) {
      split(substr($0, RSTART), words, " ")
      gain += words[2]
    }
    END { exit gain < least }
  ' out || fail "$2 files a day in $1"
}

# Ten pictures a day, each with ten thumbnails.
fill 'shop/uploads/{words}.jpg' 10 0 99
for width in $(seq 100 100 1000); do fill "shop/uploads/{words}-${width}x300.jpg" 10 0 99; done
for top in 10 1; do
  survey shop --limit 20000 --top $top
  expect_text '11,001 100.0%  files seen'
  expect_forecast 110 81
  expect_gain_in uploads/ 99
done

# One new album a day.
fill 'large/albums/{album}/IMG_{photo}.jpg' 100 0 199
survey large --limit 50000
expect_text '20,201 100.0%  files seen'
expect_forecast 101 295
expect_gain_in albums/ 91
fill 'small/albums/{album}/IMG_{photo}.jpg' 15 0 199
survey small --limit 50000
expect_forecast 16 2,924

# Albums that stopped long ago add nothing, and nor does one more.
fill 'stopped/albums/{album}/IMG_{photo}.jpg' 100 60 259
survey stopped --limit 50000
expect_text "A limit of 50,000 files wouldn't fill."
fill 'stopped/albums/{album}/IMG_{photo}.jpg' 100 3 3
survey stopped --limit 50000
expect_text 'The account gains 1 file in four weeks.'

# Nor do a lone album and a small cache, beside an old site. Only their three folders count.
fill 'quiet/site/page{number}.php' 20000 400 400
fill 'quiet/albums/{album}/IMG_{photo}.jpg' 100 3 3
fill 'quiet/tmp/sess_{hex}' 500 0 0
python3 -c '
import os, time
for at, entry in enumerate(os.scandir("quiet/tmp")):
    os.utime(entry, (time.time() - at * 86400 / 500,) * 2)
'
survey quiet --limit 50000
grep -A1 -F 'tmp/sess_<hex>' out | grep -q ' steady: ' || fail 'steady sessions'
expect_text 'The account gains 3 files in four weeks.'

# invoices FOLDER COUNT DATES makes COUNT invoices at noon on each of the dates.
invoices() {
  python3 - "$@" <<'PYTHON'
import datetime, os, sys
folder = f"{sys.argv[1]}/invoices"
os.makedirs(folder, exist_ok=True)
dates = sys.argv[3:] * int(sys.argv[2])
for number, date in enumerate(dates, 10000 + len(os.listdir(folder))):
    noon = datetime.datetime.fromisoformat(f"{date}T12:00:00+00:00").timestamp()
    os.mknod(f"{folder}/invoice-{number}.pdf")
    os.utime(f"{folder}/invoice-{number}.pdf", (noon, noon))
PYTHON
}

# A monthly job, and one more file. This needs a clock in 2027 or later.
invoices monthly 3000 $(seq -f 2026-%02g-01 12)
invoices monthly 1 2026-12-29
survey monthly --limit 50000 --as-of 2026-12-30
expect_text '36,002 100.0%  files seen'
expect_text 'growing unchecked, by 100 files a day'
expect_forecast 100 139

# The same job, and one more file every day. On the 28th, its last batch is in the four weeks.
invoices daily 3000 $(seq -f 2026-%02g-01 12)
invoices daily 1 $(seq -f '2026-01-01 + %g days' 0 364 | date -u -f - +%F)
for day_and_pace in 28:108 29:101 30:101 31:101; do
  survey daily --as-of "2026-12-${day_and_pace%:*}"
  expect_text "growing unchecked, by ${day_and_pace#*:} files a day"
done

# A factory that has slowed down keeps its slower pace, and a weekly job keeps its average.
fill 'slowed/tmp/sess_{hex}' 10 0 39
fill 'slowed/tmp/sess_{hex}' 500 40 99
survey slowed --limit 50000
expect_forecast 10 1,959
fill 'weekly/tmp/sess_{hex}' 700 0 133 7
survey weekly --limit 50000
expect_forecast 100 359

# Daily copies of a site whose files are named by words, which keep their dates.
fill 'copied/site/{words}.php' 1000 400 400
mkdir copied/backups
today=$(date -u +%F)
for days in $(seq 0 19); do
  cp -a copied/site "copied/backups/$(date -u -d "$today - $days days" +%F)"
  survey copied --limit 100000
  case $((days + 1)) in
    9) expect_forecast 1,000 89 ;;
    10) expect_forecast 1,001 88 ;;
    15) expect_text '16,017 100.0%  files seen'; expect_forecast 1,001 83 ;;
    19) expect_forecast 1,001 79 ;;
    20) expect_forecast 1,001 78 ;;
  esac
done

# A factory that was blocked for three weeks, and has started again.
fill 'restarted/tmp/sess_{hex}' 200 0 13
fill 'restarted/tmp/sess_{hex}' 200 35 94
survey restarted --limit 50000
expect_text '14,801 100.0%  files seen'
expect_text 'growing unchecked, by 200 files a day'
expect_forecast 200 175
