#!/bin/sh
# Surveys accounts whose leftover lies in a few places, at their real size.
set -eu

# fill PATTERN EACH NEWEST OLDEST [COPIES] makes EACH files at every age from NEWEST to OLDEST days,
# and an hour. In PATTERN, {number} is a counter, and {words} differs for each file and forms no
# family. With COPIES, it does all that as many times, and {copy} is different words for each.
fill() {
  python3 - "$@" <<'PYTHON'
import os, sys, time
pattern = sys.argv[1]
each, newest, oldest, copies = map(int, (sys.argv[2:] + [1])[:4])
words = "red lamp kitchen table garden window blue chair river stone".split()
worded = lambda number: "-".join(words[int(digit)] for digit in f"{number:04}")
now = time.time()
for copy in range(copies):
    for number in range(each * (oldest - newest + 1)):
        path = pattern.format(number=number, words=worded(number), copy=worded(copy))
        os.makedirs(os.path.dirname(path), exist_ok=True)
        os.mknod(path)
        date = now - (newest + number // each) * 86400 - 3600
        os.utime(path, (date, date))
PYTHON
}

# survey FOLDER OPTIONS makes its folders 400 days old first.
survey() {
  find "$1" -type d -exec touch -d '400 days ago' {} +
  "$PROGRAM" "$@" > out
}

fail() { echo "expected $1 in: $(cat out)"; exit 1; }

expect_text() { grep -qF -- "$1" out || fail "'$1'"; }

# Each argument is the count and the title of an entry. With none, there must be no section.
expect_section() {
  found=$(sed -n '/^Where the leftover is:$/,$p' out | awk '$2 ~ /^[0-9.]+%$/ { print $1, $3 }')
  [ "$found" = "$(printf '%s\n' "$@")" ] || fail "the section '$*'"
  [ $# != 0 ] || ! grep -q 'Where the leftover' out || fail 'no section'
}

# expect_entry TITLE LINES gives the first lines below an entry's heading.
expect_entry() {
  title=$1
  shift
  found=$(grep -A$# -- "%  $title\$" out | sed '1d; s/^ *//')
  [ "$found" = "$(printf '%s\n' "$@")" ] || fail "'$*' for $title"
}

# Each argument is a line.
expect_ending() { [ "$(tail -n $# out)" = "$(printf '%s\n' "$@")" ] || fail "the ending '$*'"; }

abandoned='abandoned: its files have stopped coming'
piling_up='old files stay while new ones arrive'

# A cache that's never cleaned, beside an old site.
fill 'piling/site/{words}.html' 6000 400 400
fill 'piling/cache/pages/{words}.html' 50 0 59
fill 'piling/tmp/job{number}.out' 10 0 99
survey piling --limit 20000
expect_text '10,004 100.0%  files seen'
expect_text ' 9,004  90.0%  leftover'
expect_entry leftover 'smaller families and lone files, gaining 50 files a day'
expect_section '6,000 site/' '3,000 cache/pages/' '4 elsewhere'
expect_text ' 6,000  60.0%  site/'
expect_text ' 3,000  30.0%  cache/pages/'
expect_entry site/ "6,000 lone files, $abandoned"
expect_entry cache/pages/ "3,000 lone files, growing unchecked, by 50 files a day: $piling_up"
expect_entry elsewhere 'smaller families and lone files'
expect_ending 'The account gains 60 files a day.' 'A limit of 20,000 files would fill in 166 days.'

# Files from the future make no place, and change no verdict.
fill 'piling/clock/{words}.html' 100000 -365 -365
fill 'piling/cache/pages/next-{words}.html' 30 -365 -365
survey piling
expect_text '110,035 100.0%  files seen'
expect_section '6,000 site/' '3,030 cache/pages/' '100,005 elsewhere'
expect_entry site/ "6,000 lone files, $abandoned"
expect_entry cache/pages/ "3,030 lone files, growing unchecked, by 50 files a day: $piling_up" \
  'newest 60 minutes old, oldest 59 days, 30 dated in the future'
expect_text 'The account gains 60 files a day.'

# A cache that's cleaned weekly, but for a few old files.
fill 'cleaned/site/{words}.html' 6000 400 400
fill 'cleaned/cache/pages/{words}.html' 500 0 6
fill 'cleaned/cache/pages/old-{words}.html' 35 400 400
survey cleaned --limit 20000
expect_entry cache/pages/ \
  '3,535 lone files, steady: it has no old files, so they seem to be cleaned up' \
  'newest 60 minutes old, oldest 400 days'
expect_ending "The account doesn't seem to be growing." \
  "A limit of 20,000 files wouldn't fill." \
  "If the steady families aren't held in check after all, it would fill in 20 days."
fill 'cleaned/cache/pages/index.html' 1 400 400
survey cleaned --limit 20000
expect_entry cache/pages/ "3,536 lone files, growing unchecked, by 500 files a day: $piling_up"
expect_ending 'The account gains 500 files a day.' 'A limit of 20,000 files would fill in 20 days.'

# Folders that share a template, and one place inside another.
for year in 2024 2025; do
  for month in $(seq -w 12); do
    marks=$(echo "$year$month" | tr 0-9 '!#%&()^;@~')
    fill "nested/uploads/$year/$month/{words}$marks.jpg" 100 400 400
  done
done
fill 'nested/app/modules/{copy}/{words}.php' 5 400 400 200
fill 'nested/app/modules/editor/{words}.php' 1000 400 400
survey nested
expect_text '4,630 100.0%  files seen'
expect_text '   24   0.5%  uploads/<n>/<n>/'
expect_text '4,606  99.5%  leftover'
expect_section '2,400 uploads/<n>/<n>/' '1,201 app/modules/' '1,000 app/modules/editor/' \
  '5 elsewhere'

# A place that's only just large enough.
fill 'small/site/page{number}.html' 1897 400 400
fill 'small/notes/{words}.txt' 100 400 400
survey small
expect_text '1,999 100.0%  files seen'
expect_section '100 notes/' '2 elsewhere'
fill small/site/page1897.html 1 400 400
survey small
expect_section
fill 'smaller/site/page{number}.html' 500 400 400
fill 'smaller/notes/{words}.txt' 99 400 400
survey smaller
expect_section

# A place that's made of families.
fill 'mailboxes/mail/{copy}/msg{number}.eml' 2 0 99 40
survey mailboxes
[ "$(grep -c '%  mail/.*/msg<n>.eml$' out)" = 10 ] || fail 'ten families'
expect_text '6,041  75.1%  leftover'
expect_section '6,040 mail/' '1 elsewhere'
expect_entry mail/ "40 lone files, $abandoned" \
  '6,000 files in 30 smaller families, gaining 60 files a day'
expect_text 'The account gains 80 files a day.'
survey mailboxes --top 40
expect_text '   41   0.5%  leftover'
expect_section
expect_text 'The account gains 80 files a day.'

# Two young places that are most of the account together.
fill 'young/site/page{number}.html' 4000 400 400
fill 'young/cache/pages/{words}.html' 150 0 19
fill 'young/cache/feeds/{words}.html' 150 0 19
survey young --limit 20000
expect_section '3,000 cache/feeds/' '3,000 cache/pages/' '4 elsewhere'
verdict="growing unchecked, by 150 files a day: it's young, and already most of the account"
expect_entry cache/feeds/ "3,000 lone files, $verdict"
expect_entry cache/pages/ "3,000 lone files, $verdict"
expect_ending 'A limit of 20,000 files would fill in 33 days.'

# Deep folders of future files crowd these places off the shortlist, though they have too few kinds
# of names to do that to a family.
fill 'crowded/{copy}/{words}.txt' 100 400 400 10
fill "crowded/skewed-{copy}/$(printf 'deep/%.0s' $(seq 22))job{number}" 150 -365 -365 150
find crowded/skewed-* -type d -exec touch -d '365 days' {} +
"$PROGRAM" crowded > out
[ "$(grep -c "100 lone files, $abandoned" out)" = 10 ] || fail 'ten places'
