#!/bin/sh
# Surveys accounts that a technician might meet, at their real size.
. "$(dirname "$0")/helpers.sh"

# expect_family COUNT TEMPLATE TEXT looks for TEXT in the family's verdict and ages.
expect_family() {
  grep -A2 -- "^ *$1 .*%  $2\$" out | grep -qF -- "$3" || fail "'$3' for $1 of $2"
}

# Sixty daily copies of a site, which keep its files' old dates.
expect_growing_backups() {
  date_folders copied 400
  survey copied --limit 50000
  expect_text '30,622 100.0%  files seen'
  expect_family 30,000 'backups/<date>/site/page<n>.html' 'growing unchecked, by 500 files a day'
  expect_family 500 'site/page<n>.html' abandoned
  expect_ending 'The account gains 502 files a day.' 'A limit of 50,000 files would fill in 38 days.'
}

today=$(date -u +%F)
fill 'copied/site/page{number}.html' 500 400
for days in $(seq 0 59); do
  backup=copied/backups/$(date -u -d "$today - $days days" +%Y%m%d)
  mkdir -p "$backup"
  cp -a copied/site "$backup"
done
expect_growing_backups
for backup in copied/backups/*; do
  mv "$backup" "copied/backups/$(date -u -d "${backup##*/}" +%F)"
done
expect_growing_backups

# A file from the future stays there, and a folder's date has to be a day that has come.
fill "copied/backups/$today/site/page500.html" 1 -365
fill 'copied/events/2099-01-01/photo{number}.jpg' 50 400
fill 'copied/events/2026-02-30/photo{number}.jpg' 50 400
date_folders copied 400
survey copied --limit 50000
expect_family 30,001 'backups/<date>/site/page<n>.html' ', 1 dated in the future'
expect_family 100 'events/<date>/photo<n>.jpg' abandoned
expect_family 100 'events/<date>/photo<n>.jpg' 'newest 400 days old, oldest 400 days'
expect_text 'The account gains 502 files a day.'

# A flood that has come back, after one burst of twice its daily size 100 days ago.
fill 'returned/tmp/job{number}.out' 10000 100 100 0 1 2
date_folders returned 400
survey returned --limit 200000
expect_ending 'The account gains 1,071 files a day.' \
  'A limit of 200,000 files would fill in 139 days.' \
  'At the pace of its busiest recent day, 10,000 files, it would fill in 14 days.'
survey returned --limit 50000
expect_ending 'A limit of 50,000 files is already full.'

# A young flood that's under half of the account, so it's called steady.
fill 'young/site/page{number}.html' 13000 400
fill 'young/tmp/job{number}.out' 500 $(seq 0 19)
date_folders young 400
survey young --limit 30000
expect_ending "The account doesn't seem to be growing." \
  "A limit of 30,000 files wouldn't fill." \
  "If the steady families aren't held in check after all, it would fill in 13 days."
survey young
expect_ending "The account doesn't seem to be growing." \
  "If the steady families aren't held in check after all, it gains 500 files a day." \
  'To see how long a higher limit would last, add --limit N.'
