#!/bin/sh
# Surveys accounts whose leftover lies in a few places, at their real size.
. "$(dirname "$0")/helpers.sh"

# Each argument is the count and the title of an entry. With none, there must be no section.
expect_section() {
  found=$(sed -n '/^Where the leftover is:$/,$p' out | awk '$2 ~ /^[0-9.]+%$/ { print $1, $3 }')
  [ "$found" = "$(printf '%s\n' "$@")" ] || fail "the section '$*'"
  [ $# != 0 ] || ! grep -q 'Where the leftover' out || fail 'no section'
}

# Turns a number into marks, so that names which differ by it form no family.
marked() { echo "$1" | tr 0-9 '!#%&()^;@~'; }

# A cache that's never cleaned, beside an old site.
fill 'piling/site/{words}.html' 6000 400
fill 'piling/cache/pages/{words}.html' 50 $(seq 0.1 59.1)
fill 'piling/tmp/job{number}.out' 10 $(seq 0.1 99.1)
date_folders piling 400
survey piling --limit 20000
expect_text '10,004 100.0%  files seen'
expect_text ' 9,004  90.0%  leftover'
expect_entry 9,004 leftover 'smaller families and lone files, gaining 50 files a day'
expect_section '6,000 site/' '3,000 cache/pages/' '4 elsewhere'
expect_text ' 6,000  60.0%  site/'
expect_text ' 3,000  30.0%  cache/pages/'
expect_entry 6,000 site/ "6,000 lone files, $abandoned"
expect_entry 3,000 cache/pages/ \
  "3,000 lone files, growing unchecked, by 50 files a day: $piling_up"
expect_entry 4 elsewhere 'smaller families and lone files'
expect_ending 'The account gains 60 files a day.' 'A limit of 20,000 files would fill in 166 days.'

# Files from the future make no place, and change no verdict.
fill 'piling/clock/{words}.html' 100000 -365
fill 'piling/cache/pages/next-{words}.html' 30 -365
date_folders piling 400
survey piling
expect_text '110,035 100.0%  files seen'
expect_section '6,000 site/' '3,030 cache/pages/' '100,005 elsewhere'
expect_entry 6,000 site/ "6,000 lone files, $abandoned"
expect_entry 3,030 cache/pages/ \
  "3,030 lone files, growing unchecked, by 50 files a day: $piling_up" \
  'newest 2 hours old, oldest 59 days, 30 dated in the future'
expect_text 'The account gains 60 files a day.'

# A cache that's cleaned weekly, but for a few old files.
fill 'cleaned/site/{words}.html' 6000 400
fill 'cleaned/cache/pages/{words}.html' 500 $(seq 0.1 6.1)
fill 'cleaned/cache/pages/old-{words}.html' 35 400
date_folders cleaned 400
survey cleaned --limit 20000
expect_entry 3,535 cache/pages/ \
  "3,535 lone files, $cleaned_up" \
  'newest 2 hours old, oldest 400 days'
expect_ending "The account doesn't seem to be growing." \
  "A limit of 20,000 files wouldn't fill." \
  "If the steady families aren't held in check after all, it would fill in 20 days."
fill 'cleaned/cache/pages/index.html' 1 400
date_folders cleaned 400
survey cleaned --limit 20000
expect_entry 3,536 cache/pages/ \
  "3,536 lone files, growing unchecked, by 500 files a day: $piling_up"
expect_ending 'The account gains 500 files a day.' 'A limit of 20,000 files would fill in 20 days.'

# Folders that share a template, and one place inside another.
for year in 2024 2025; do
  for month in $(seq -w 12); do
    fill "nested/uploads/$year/$month/{words}$(marked "$year$month").jpg" 100 400
  done
done
fill 'nested/app/modules/{title}/{words}.php' 5 $(repeat 200 400)
fill 'nested/app/modules/editor/{words}.php' 1000 400
date_folders nested 400
survey nested
expect_text '4,630 100.0%  files seen'
expect_text '   24   0.5%  uploads/<n>/<n>/'
expect_text '4,606  99.5%  leftover'
expect_section '2,400 uploads/<n>/<n>/' '1,201 app/modules/' '1,000 app/modules/editor/' \
  '5 elsewhere'

# A place that's only just large enough.
fill 'small/site/page{number}.html' 1897 400
fill 'small/notes/{words}.txt' 100 400
date_folders small 400
survey small
expect_text '1,999 100.0%  files seen'
expect_section '100 notes/' '2 elsewhere'
fill small/site/page1897.html 1 400
date_folders small 400
survey small
expect_section
fill 'smaller/site/page{number}.html' 500 400
fill 'smaller/notes/{words}.txt' 99 400
date_folders smaller 400
survey smaller
expect_section

# A place that's made of families.
for box in $(seq 40); do
  fill "mailboxes/mail/box$(marked "$box")/msg{number}.eml" 2 $(seq 0.1 99.1)
done
date_folders mailboxes 400
survey mailboxes
expect_lines 10 '%  mail/.*/msg<n>.eml$'
expect_text '6,041  75.1%  leftover'
expect_section '6,040 mail/' '1 elsewhere'
expect_entry 6,040 mail/ "40 lone files, $abandoned" \
  '6,000 files in 30 smaller families, gaining 60 files a day'
expect_text 'The account gains 80 files a day.'
survey mailboxes --top 40
expect_text '   41   0.5%  leftover'
expect_section
expect_text 'The account gains 80 files a day.'

# Two young places that are most of the account together.
fill 'young/site/page{number}.html' 4000 400
fill 'young/cache/pages/{words}.html' 150 $(seq 0.1 19.1)
fill 'young/cache/feeds/{words}.html' 150 $(seq 0.1 19.1)
date_folders young 400
survey young --limit 20000
expect_section '3,000 cache/feeds/' '3,000 cache/pages/' '4 elsewhere'
verdict="growing unchecked, by 150 files a day: it's young, and already most of the account"
expect_entry 3,000 cache/feeds/ "3,000 lone files, $verdict"
expect_entry 3,000 cache/pages/ "3,000 lone files, $verdict"
expect_ending 'A limit of 20,000 files would fill in 33 days.'

# Deep folders of future files crowd these places off the shortlist, though they have too few kinds
# of names to do that to a family.
fill 'crowded/{title}/{words}.txt' 100 $(repeat 10 400)
fill "crowded/skewed-{title}/$(printf 'deep/%.0s' $(seq 22))job{number}" \
  150 $(repeat 150 -365)
find crowded/skewed-* -type d -exec touch -d '365 days' {} +
survey crowded
expect_lines 10 "100 lone files, $abandoned"
