#!/bin/sh
# Runs README.md's first example, and checks that it prints what README.md shows.
set -e

first_block() {
  awk -v opening='```'"$1" '$0 == opening { inside = 1; next } inside && /^```/ { exit } inside' README.md
}

mkdir -p tmp
first_block stet | sed 's#^import control/smith#import smith#' > tmp/readme.stet
stet run tmp/readme.stet > tmp/readme.txt
first_block text | diff - tmp/readme.txt
