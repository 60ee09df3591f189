#!/bin/sh
# Surveys one giant folder, in which a family is mixed with as many names that have nothing in
# common, then a giant folder of folders, and then one whose folders have nothing in common. FILES,
# FOLDERS and PAGES set the numbers, in whole hundreds. Memory must be about the same as for a
# small folder.
. "$(dirname "$0")/helpers.sh"

fill_with_mix() { fill "$1/sess_{hex} $1/note-{words}" $(($2 / 100)) $(seq 0 99); }

# The names are long, so that holding them all would show.
fill_with_folders() {
  mkdir "$1"
  seq -f "$1/$(printf 'upload-%.0s' $(seq 30))%.0f" "$2" | xargs mkdir
}

# Each page of a cache is a folder that's named by words, with one file in it.
fill_with_pages() { fill "$1/cache/{words}/index.html" "$2" 0; }

# Surveys a folder, and prints the most memory that it held, in kilobytes.
memory_for() { /usr/bin/time -f %M "$PROGRAM" "$1" 2>&1 > out; }

with_commas() { python3 -c "print(f'{$1:,}')"; }

size=${FILES:-150000}
fill_with_mix small 10000
fill_with_mix large "$size"
small_memory=$(memory_for small)
large_memory=$(memory_for large)
expect_text "$(with_commas "$size")  50.0%  sess_<hex>"
expect_text "growing unchecked, by $(with_commas $((size / 100))) files a day"
expect_text "$(with_commas "$size")  50.0%  leftover"
expect_text "$(with_commas $((2 * size))) 100.0%  files seen"

echo "memory: $small_memory KB for 20000 files, $large_memory KB for $((2 * size))"
[ "$large_memory" -le $((small_memory + 2000)) ]

folders=${FOLDERS:-40000}
fill_with_folders few 4000
fill_with_folders many "$folders"
small_memory=$(memory_for few)
large_memory=$(memory_for many)
expect_text "$(with_commas "$folders") 100.0%  upload-upload-"
expect_text "$(with_commas "$folders") 100.0%  files seen"

echo "memory: $small_memory KB for 4000 folders, $large_memory KB for $folders"
[ "$large_memory" -le $((small_memory + 2000)) ]

pages=${PAGES:-100000}
fill_with_pages small-site 20000
fill_with_pages large-site "$pages"
small_memory=$(memory_for small-site)
large_memory=$(memory_for large-site)
expect_text "$(with_commas $((2 * pages + 1))) 100.0%  files seen"
expect_text "$(with_commas $((2 * pages))) 100.0%  cache/"
expect_text " 1   0.0%  elsewhere"

echo "memory: $small_memory KB for 20000 pages, $large_memory KB for $pages"
[ "$large_memory" -le $((small_memory + 2000)) ]
