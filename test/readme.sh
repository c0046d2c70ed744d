#!/bin/sh
# README.md shows the first site, its report and its table whole, and just as they are.
set -eu
. "$(dirname "$0")/helpers.sh"
top=$(dirname "$0")/..

# Prints README.md's first fenced block that starts with this text.
shown() {
  awk -v start="$1" '
    /^```/ { if (is_wanted) exit; is_first = 1; next }
    is_first { is_wanted = index($0, start) == 1; is_first = 0 }
    is_wanted' "$top/README.md"
}

given_site house < "$top/examples/house.txt"
shown 'layer pit' | diff - site || fail "README.md shows another file"
shown '95% ranges' | expect_output date site
shown 'what' | expect_output date site --table
