#!/bin/sh
# Surveys one giant folder, in which a family is mixed with as many names that have nothing in
# common, then a giant folder of folders, and then one whose folders have nothing in common. FILES,
# FOLDERS and PAGES set the numbers. Memory must be about the same as for a small folder.
set -eu

fill() {
  python3 - "$1" "$2" <<'PYTHON'
import os, sys, time
folder, size = sys.argv[1], int(sys.argv[2])
os.mkdir(folder)
os.chdir(folder)
now = time.time()
marks = str.maketrans("0123456789", "!#%&(),;@~")
for number in range(size):
    session = f"sess_{os.urandom(16).hex()}"
    os.mknod(session)
    date = now - (number % 100) * 86400
    os.utime(session, (date, date))
    os.mknod(f"note{str(number).translate(marks)}")
PYTHON
}

# The names are long, so that holding them all would show.
fill_with_folders() {
  mkdir "$1"
  seq -f "$1/$(printf 'upload-%.0s' $(seq 30))%.0f" "$2" | xargs mkdir
}

# Each page of a cache is a folder that's named by words, with one file in it.
fill_with_pages() {
  python3 - "$1" "$2" <<'PYTHON'
import os, sys
words = "red lamp kitchen table garden window blue chair river stone".split()
for number in range(int(sys.argv[2])):
    page = f"{sys.argv[1]}/cache/" + "-".join(words[int(digit)] for digit in f"{number:04}")
    os.makedirs(page)
    os.mknod(f"{page}/index.html")
PYTHON
}

# Prints the most memory that the survey held, in kilobytes.
survey() { /usr/bin/time -f %M "$PROGRAM" "$1" 2>&1 > out; }

expect_text() {
  tr -d , < out | grep -qF -- "$1" || { echo "expected '$1' in: $(cat out)"; exit 1; }
}

size=${FILES:-150000}
fill small 10000
fill large "$size"
small_memory=$(survey small)
large_memory=$(survey large)
expect_text "$size  50.0%  sess_<hex>"
expect_text "growing unchecked by $((size / 100)) files a day"
expect_text "$size  50.0%  leftover"
expect_text "$((2 * size)) 100.0%  files seen"

echo "memory: $small_memory KB for 20000 files, $large_memory KB for $((2 * size))"
[ "$large_memory" -le $((small_memory + 2000)) ]

folders=${FOLDERS:-40000}
fill_with_folders few 4000
fill_with_folders many "$folders"
small_memory=$(survey few)
large_memory=$(survey many)
expect_text "$folders 100.0%  upload-upload-"
expect_text "$folders 100.0%  files seen"

echo "memory: $small_memory KB for 4000 folders, $large_memory KB for $folders"
[ "$large_memory" -le $((small_memory + 2000)) ]

pages=${PAGES:-100000}
fill_with_pages small-site 20000
fill_with_pages large-site "$pages"
small_memory=$(survey small-site)
large_memory=$(survey large-site)
expect_text "$((2 * pages + 1)) 100.0%  files seen"
expect_text "$((2 * pages)) 100.0%  cache/"
expect_text " 1   0.0%  elsewhere"

echo "memory: $small_memory KB for 20000 pages, $large_memory KB for $pages"
[ "$large_memory" -le $((small_memory + 2000)) ]
