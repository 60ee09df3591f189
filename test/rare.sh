#!/bin/sh
# Surveys accounts whose families are only just large enough, at 10 files in 49,999.
set -eu

# fill FOLDER PREFIX NAMES COPIES DAYS makes NAMES families of COPIES files, all DAYS old.
fill() {
  python3 - "$@" <<'PYTHON'
import os, sys, time
folder, prefix = sys.argv[1:3]
names, copies, days = map(int, sys.argv[3:])
os.makedirs(folder, exist_ok=True)
os.chdir(folder)
date = time.time() - days * 86400
marks = str.maketrans("0123456789", "!#%&()^;@~")
for name in range(names):
    for number in range(copies):
        file = f"{prefix}{str(name).translate(marks)}.{number}"
        os.mknod(file)
        os.utime(file, (date, date))
PYTHON
}

expect_lines() {
  found=$(grep -c -- "$2" out || true)
  [ "$found" = "$1" ] || { echo "expected $1 of '$2', not $found, in: $(tail -20 out)"; exit 1; }
}

# As many families as there can be.
fill crowded job 4999 10 0
fill crowded note 9 1 0
"$PROGRAM" crowded --top 10000 > out
expect_lines 4999 '^    10   0.0%  job.*<n>$'
expect_lines 1 '^     9   0.0%  leftover$'

# One family among names that have nothing in common, which overflow the shortlist again and again.
fill hidden job 1 10 0
fill hidden note 49989 1 400
"$PROGRAM" hidden > out
expect_lines 1 '^    10   0.0%  job!.<n>$'
expect_lines 1 "^The account doesn't seem to be growing"

# Files from the future crowd it off the shortlist, and the growth stays as it was.
fill hidden skewed 50000 1 -365
"$PROGRAM" hidden > out
expect_lines 1 '^    10   0.0%  job!.<n>$'
expect_lines 1 "^The account doesn't seem to be growing"

# One more file from the past makes it too rare, so it's judged with the old files around it.
fill hidden last 1 1 400
"$PROGRAM" hidden > out
expect_lines 1 '^100,000 100.0%  leftover$'
expect_lines 1 '^The account gains 10 files in four weeks'
