#!/bin/sh
# Surveys accounts whose families are only just large enough, at 10 files in 49,999.
. "$(dirname "$0")/helpers.sh"

# As many families as there can be.
fill 'crowded/job-{title}.{number}' 10 $(repeat 4999 0)
fill 'crowded/note-{words}' 9 0
survey crowded --top 10000
expect_lines 4999 '^    10   0.0%  job.*<n>$'
expect_lines 1 '^     9   0.0%  leftover$'

# One family among names that have nothing in common, which overflow the shortlist again and again.
fill 'hidden/job.{number}' 10 0
fill 'hidden/note-{words}' 49989 400
survey hidden
expect_lines 1 '^    10   0.0%  job.<n>$'
expect_lines 1 "^The account doesn't seem to be growing"

# Files from the future crowd it off the shortlist, and the growth stays as it was.
fill 'hidden/skewed-{words}' 50000 -365
survey hidden
expect_lines 1 '^    10   0.0%  job.<n>$'
expect_lines 1 "^The account doesn't seem to be growing"

# One more file from the past makes it too rare, so it's judged with the old files around it.
fill hidden/last 1 400
survey hidden
expect_lines 1 '^100,000 100.0%  leftover$'
expect_lines 1 '^The account gains 10 files in four weeks'
