#!/bin/sh
# Checks that the examples in README.md print what README.md shows.
set -eu

project=$(dirname "$0")/..
sed -n '/^It prints:/,/^Both dates/s/^    //p' "$project/README.md" > expected
"$PROGRAM" "$project/example" --from 2027-03-01 --to 2027-03-14 > report
grep . report | diff expected -

# Prints the indented lines of README.md from one line to another.
between() { sed -n "/$1/,/$2/s/^    //p" "$project/README.md"; }

mkdir farm
cp "$project"/example/*.csv farm
between '^To try it, copy' '^Then add' > farm/silage.csv
between '^Then add' '^Now ' > farm/cutting.csv
between '^Now ' '^Ready is' > expected
"$PROGRAM" farm --from 2027-03-01 --to 2027-03-14 > report
grep . report | diff expected -

between "^With .--max-stay 3" '^A rest is never' > expected
"$PROGRAM" "$project/example" --from 2027-03-01 --to 2027-03-14 --max-stay 3 > report
sed -n '/^Moves/,/^$/p' report | grep . | diff expected -
