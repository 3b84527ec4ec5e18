#!/bin/sh
# Checks that the example in README.md prints what README.md shows.
set -eu

project=$(dirname "$0")/..
sed -n '/^It prints:/,/^Both dates/s/^    //p' "$project/README.md" > expected
"$PROGRAM" "$project/example" --from 2027-03-01 --to 2027-03-14 > report
grep . report | diff expected -
