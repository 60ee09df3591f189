# What the scripts share. Each runs in an empty folder, with the built program's path in PROGRAM.
set -eu
export LC_ALL=C  # So that seq writes a decimal point.

# fill PATTERN EACH WHEN... makes EACH files at every WHEN. That's an age in days, which is negative
# in the future, or a time in UTC such as 2026-12-15T12:00:00. PATTERN is a path, or several with
# spaces between them, in which:
#   {number} counts the files from 0
#   {words}  differs for each file, and forms no family
#   {hex}    is 32 random hex digits
#   {title}  is words that differ for each WHEN
#   {photo}  counts each WHEN's files from 1000
fill() { python3 "$(dirname "$0")/files.py" fill "$@"; }

# repeat COUNT WHEN gives that WHEN so many times.
repeat() { seq "$1" | sed "s/.*/$2/"; }

# days_to TIME COUNT gives that time in UTC, and the same time on the days before it, COUNT in all.
days_to() { seq -f "$1Z - %g days" 0 $(($2 - 1)) | date -u -f - +%FT%T; }

# date_folders FOLDER WHEN dates it and the folders below it. If WHEN is `oldest`, each is as old as
# the oldest file below it.
date_folders() { python3 "$(dirname "$0")/files.py" date_folders "$@"; }

# survey FOLDER OPTIONS saves the report as `out`, which is where the checks below look.
survey() { "$PROGRAM" "$@" > out; }

fail() { echo "expected $1 in: $(tail -n 200 out)"; exit 1; }

expect_text() { grep -qF -- "$1" out || fail "'$1'"; }

# expect_lines COUNT REGEX says how many lines match.
expect_lines() {
  found=$(grep -c -- "$2" out || true)
  [ "$found" = "$1" ] || fail "$1 of '$2', not $found,"
}

# expect_entry COUNT TITLE LINES gives the first lines below the heading of a family or a place.
expect_entry() {
  count=$1 title=$2
  shift 2
  found=$(grep -A$# -- "^ *$count .*%  $title\$" out | sed '1d; s/^ *//')
  [ "$found" = "$(printf '%s\n' "$@")" ] || fail "'$*' for $count of $title"
}

# Each argument is a line.
expect_start() { [ "$(head -n $# out)" = "$(printf '%s\n' "$@")" ] || fail "the start '$*'"; }
expect_ending() { [ "$(tail -n $# out)" = "$(printf '%s\n' "$@")" ] || fail "the ending '$*'"; }

abandoned='abandoned: its files have stopped coming'
piling_up='old files stay while new ones arrive'
cleaned_up='steady: it has no old files, so they seem to be cleaned up'
not_judged='not judged: none of its files has a usable date'
