#!/bin/sh
# Runs the built program, $PROGRAM, on the awkward things that only a real file system has. It
# starts in an empty folder.
. "$(dirname "$0")/helpers.sh"

# The total is what find counts, and the lines above it add up to that.
expect_true_total() {
  expected=$(find "$1" -mindepth 1 -printf . | wc -c)
  tr -d , < out | awk -v expected="$expected" '
    $2 ~ /%$/ { if (/files seen/) seen = $1; else sum += $1 }
    END { exit !(seen == expected && sum == expected) }
  ' || fail "$expected files"
}

snapshot() { find home -printf '%p %T@ %C@ %s %m\n' | sort; }

mkdir empty
survey empty --limit 10
expect_true_total empty

code=0
"$PROGRAM" empty > /dev/full 2> out || code=$?
[ "$code" = 3 ]
expect_text 'the report was lost'

# Hostile names, special files, links and extreme dates.
mkdir home outside
touch outside/secret
for number in $(seq 20); do
  touch "home/$(printf 'bad\377\033[2J\n9 9%% forged')-$number"
  touch -d "$((number * 3)) days ago" "home/job-$number.log"
done
touch -d '2400-01-01' home/job-21.log
touch -d '1902-01-01' home/job-22.log
mkfifo home/pipe
ln -s ../outside home/link
ln -s nowhere home/dangling
snapshot > before
survey home --limit 1000
expect_true_total home
expect_text 'bad\xff\x1b[2J\x0a9 9% forged-<n>'
expect_text '1 dated in the future'
snapshot | cmp - before

# The account's own folder may be named by a link.
ln -s home account
survey account
expect_true_total home

# A chain of folders that's longer than any path may be, and than the limit on open files.
python3 -c '
import os
for name in ["deep"] + ["backup"] * 900:
    os.mkdir(name)
    os.chdir(name)
'
(ulimit -n 64 && "$PROGRAM" deep > out)
expect_true_total deep
expect_text '/backup/<more>/backup/'
rm -r deep

# A folder keeps trading places with a link that leads out of the account.
mkdir -p swapped/folder
ln -s ../outside swapped/link
python3 -c '
import ctypes, time
libc, here, exchange = ctypes.CDLL(None), -100, 2
stop = time.time() + 2
while time.time() < stop:
    assert libc.renameat2(here, b"swapped/folder", here, b"swapped/link", exchange) == 0
' &
for _ in $(seq 300); do
  # A folder that turns into a link as it's opened is reported as unreadable.
  "$PROGRAM" swapped > out 2> errors || grep -q "couldn't be read" errors
  expect_text '2 100.0%  files seen'
done
wait $!

# Files come and go during the survey, and its counts still agree with each other.
mkdir busy
python3 -c '
import os, time
stop, number = time.time() + 3, 0
while time.time() < stop:
    os.mkdir(f"busy/job{number}")
    open(f"busy/job{number}/state", "w").close()
    if number >= 500:
        os.remove(f"busy/job{number - 500}/state")
        os.rmdir(f"busy/job{number - 500}")
    number += 1
' &
for _ in $(seq 100); do
  survey busy
  tr -d , < out | awk '
    $2 ~ /%$/ { if (/files seen/) seen = $1; else sum += $1 }
    /in the future/ { is_wrong = 1 }
    END { exit is_wrong || seen != sum }
  ' || fail 'counts that add up, and no file from the future'
done
wait $!
