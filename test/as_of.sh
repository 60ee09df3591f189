#!/bin/sh
# Surveys accounts that filled on 2026-12-15, at their real size. It needs a clock in 2027 or later.
. "$(dirname "$0")/helpers.sh"

noon=2026-12-15T12:00:00
new_year=2026-01-01T00:00:00

fill_with_sessions() {
  fill "$1/tmp/sess_{hex}" 100 $(days_to $noon 60)
  date_folders "$1" $new_year
}

# These are the report's only forecasts.
expect_filling() {
  expect_ending "The account gains $1 files a day." "A limit of 10,000 files would fill in $2 days."
}
expect_no_filling() {
  expect_ending "The account doesn't seem to be growing." "A limit of 10,000 files wouldn't fill."
}

sessions='tmp/sess_<hex>'
growing="growing unchecked, by 100 files a day: $piling_up"
ages='newest 12 hours old, oldest 59 days'

# A factory that the full account has blocked for weeks.
fill_with_sessions base
survey base --as-of 2026-12-15 --limit 10000
expect_start 'Judged as of 2026-12-15.' '' "6,000 100.0%  $sessions"
expect_entry 6,000 "$sessions" "$growing" "$ages"
expect_text '6,001 100.0%  files seen'
expect_filling 100 39
survey base --limit 10000
expect_start "6,000 100.0%  $sessions"
expect_entry 6,000 "$sessions" "$abandoned"
expect_no_filling

# Files that came later take up slots, and change no pace.
fill_with_sessions later
fill 'later/tmp/sess_{hex}' 500 2026-12-20T12:00:00
date_folders later $new_year
survey later --as-of 2026-12-15 --limit 10000
expect_entry 6,500 "$sessions" "$growing" "$ages, 500 dated after 2026-12-15"
expect_filling 100 34

# The day ends at midnight in UTC, wherever the survey is made.
fill_with_sessions midnight
fill 'midnight/tmp/sess_{hex}' 1 2026-12-15T23:59:59
fill 'midnight/tmp/sess_{hex}' 1 2026-12-16T00:00:00
date_folders midnight $new_year
survey midnight --as-of 2026-12-15 --limit 10000
expect_entry 6,002 "$sessions" "$growing" \
  'newest 0 minutes old, oldest 59 days, 1 dated after 2026-12-15'
TZ=Asia/Tokyo "$PROGRAM" midnight --as-of 2026-12-15 --limit 10000 | cmp - out

# The usual rule on silence counts to the end of that day.
survey base --as-of 2026-12-28 --limit 10000
expect_entry 6,000 "$sessions" "$growing" 'newest 13 days old, oldest 72 days'
expect_filling 100 39
survey base --as-of 2026-12-29 --limit 10000
expect_entry 6,000 "$sessions" "$abandoned" 'newest 14 days old, oldest 73 days'
expect_no_filling

# A day before the family began.
survey base --as-of 2026-10-01 --limit 10000
expect_entry 6,000 "$sessions" "$not_judged" '6,000 dated after 2026-10-01'
expect_text '6,001 100.0%  files seen'
expect_no_filling

# A copy that was made later is dated by its folder, as it is without the option.
fill_with_sessions copied
fill 'copied/backups/2026-12-20/page{number}.html' 200 $noon
date_folders copied $new_year
survey copied --as-of 2026-12-15 --limit 10000
expect_entry 200 'backups/2026-12-20/page<n>.html' "$not_judged" '200 dated after 2026-12-15'
expect_text '6,203 100.0%  files seen'
expect_filling 100 37

# A place is judged as of that day too.
fill 'worded/pages/{words}.html' 50 $(days_to $noon 60)
date_folders worded $new_year
survey worded --as-of 2026-12-15 --limit 10000
expect_entry 3,000 pages/ \
  "3,000 lone files, growing unchecked, by 50 files a day: $piling_up"
expect_entry 1 elsewhere 'smaller families and lone files'
expect_filling 50 139

for date in 2026-02-30 15/12/2026 2026-12-5; do
  code=0
  "$PROGRAM" base --as-of "$date" --limit 10000 > out 2> errors || code=$?
  [ "$code" = 2 ] && [ ! -s out ] && grep -qF -- --as-of errors || fail "a refusal of $date"
done

# A day that's still to come is refused, by the calendar in UTC. Today mustn't end meanwhile.
while [ "$(date -u +%H%M)" = 2359 ]; do sleep 1; done
today=$(date -u +%F)
fill 'live/tmp/sess_{hex}' 100 $(seq 0.1 59.1)
for zone in UTC Pacific/Kiritimati Pacific/Pago_Pago; do
  for ahead in '1 day' '1 year'; do
    date=$(date -u -d "$today + $ahead" +%F) code=0
    TZ=$zone "$PROGRAM" live --as-of "$date" --limit 20000 > out 2> errors || code=$?
    [ "$code" = 2 ] && [ ! -s out ] && grep -q -- "--as-of.*$today" errors ||
      fail "a refusal of $date"
  done

  touch -d '60 days ago' live/tmp
  TZ=$zone "$PROGRAM" live --as-of "$today" --limit 20000 > out
  expect_ending 'A limit of 20,000 files would fill in 139 days.'
done
