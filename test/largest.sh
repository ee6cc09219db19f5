#!/bin/sh
# A document one byte short of 1 GiB is judged, and one of 1 GiB is refused. So is such a schema.
set -e
work=$(mktemp -d)
trap 'rm -rf "$work"' EXIT
stet build tools/padded/main.stet -o "$work/padded"

test "$("$work/padded" 1073741823)" = "schema read, document read"
test "$("$work/padded" 1073741824)" = "schema refused, document refused"
