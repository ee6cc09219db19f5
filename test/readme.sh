#!/bin/sh
# README.md's example prints what it shows, in a new project that has added this package.
set -e
package=$PWD
work=$(mktemp -d)
trap 'rm -rf "$work"' EXIT

# Prints the block of this kind under "Use it".
shown() {
  sed -n '/^## Use it$/,/^## /p' "$package/README.md" | sed -n '/^```'"$1"'$/,/^```$/p' | grep -v '^```'
}

cd "$work"
stet new example tool empty
cd example
stet add "$package" local/untested
shown stet > src/main.stet
stet run > "$work/printed"
shown text | diff - "$work/printed"
