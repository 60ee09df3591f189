#!/bin/sh
# Runs the built program, $PROGRAM, on a real file system. It starts in an empty folder.
set -eu

mkdir -p home/b
touch home/a home/b/c
"$PROGRAM" home | grep -q '^3 100.0%  files seen'
