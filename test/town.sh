#!/bin/sh
# The large town's report, to the byte, so that tuning can't change it.
set -eu
. "$(dirname "$0")/helpers.sh"

made_up town > town
test "$(cksum < town)" = '2160316782 176448'
"$PROGRAM" date town --chains 40 --discard 20 --keep 20 > report
test "$(cksum < report)" = '2147428466 113652'
