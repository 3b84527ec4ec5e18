#!/bin/sh
# Runs the built program, $PROGRAM, in an empty folder, on the largest figures and the longest span.
set -eu

expect_line() {
  grep -qxF -- "$2" "$1" || { echo "expected '$2' in $1, but got: $(head "$1")"; exit 1; }
}

most=10000000
mkdir farm
printf 'name,area_ha,cover_kg_ha,residual_cm,last_grazed\nVast,%s,%s,1,\n' $most $most > farm/paddocks.csv
printf 'name,count,appetite_kg\nHorde,%s,%s\n' $most $most > farm/herd.csv
printf 'kg_ha_per_cm,base_kg_ha\n%s,0\n' $most > farm/conversion.csv
printf 'month,day,growth_kg_ha\n1,1,%s\n' $most > farm/growth.csv
printf 'month,day,rest_days\n1,1,9223372036854775807\n' > farm/rest.csv

# The herd eats exactly what grows, on each of 3,652,425 days.
"$PROGRAM" farm --from 0000-01-01 --to 9999-12-31 > report
tr -s ' ' < report > squeezed
standing=100,000,000,000,000
eaten=365,242,500,000,000,000,000
expect_line squeezed 'The grass lasts, with no shortfall.'
expect_line squeezed "Total $standing $eaten $eaten $standing $standing"

# A second paddock is cut every tenth day, and the last cut is ready after the year 9999.
cp -R farm cutter
printf 'Hay,%s,%s,1,0000-01-01\n' $most $most >> cutter/paddocks.csv
printf 'month,day,rest_days\n1,1,9\n' > cutter/rest.csv
printf 'store_kg,loss_percent,wait_days\n%s,99,365\n' $most > cutter/silage.csv
printf 'month,day,cut_at_kg_ha\n1,1,%s\n' $most > cutter/cutting.csv
"$PROGRAM" cutter --from 0000-01-01 --to 9999-12-31 > report
tail -n 20 report | tr -s ' ' > squeezed
expect_line squeezed '9999-12-27 Hay 10000-12-27 1,000,000,000,000,000 990,000,000,000,000'
expect_line squeezed \
  '10,000,000 365,242,100,000,000,000,000 361,589,679,000,000,000,000 0 3,652,421,000,010,000,000'

# The herd is moved between two paddocks every morning.
cp -R farm mover
printf 'Twin,%s,%s,1,\n' $most $most >> mover/paddocks.csv
printf 'month,day,rest_days\n1,1,0\n' > mover/rest.csv
"$PROGRAM" mover --from 0000-01-01 --to 9999-12-31 --max-stay 1 > report
tail -n 20 report | tr -s ' ' > squeezed
expect_line squeezed '9999-12-31 Twin Vast 182,621,300,000,000,000,000'
[ "$(grep -c '^[0-9]' report)" = 3652425 ] || { echo "expected a move on each day"; exit 1; }

# A report that can't be written is an error.
code=0
"$PROGRAM" farm --from 2027-01-01 --to 2027-01-01 > /dev/full 2> err || code=$?
[ "$code" = 3 ] || { echo "expected exit code 3, but got $code: $(cat err)"; exit 1; }

# An optional file that's a broken link, a link out of the farm or a folder isn't treated as absent.
expect_refusal() {
  code=0
  "$PROGRAM" farm --from 2027-01-01 --to 2027-01-01 > report 2> err || code=$?
  [ "$code" = 2 ] && [ ! -s report ] || { echo "expected a refusal, but got $code: $(cat err)"; exit 1; }
  grep -q "^grazing: farm/$1: " err
}

for name in silage.csv cutting.csv; do
  for target in nowhere.csv ../nowhere.csv ../squeezed $name; do
    ln -s $target farm/$name
    expect_refusal $name
    rm farm/$name
  done

  mkdir farm/$name
  expect_refusal $name
  rmdir farm/$name
  printf 'store_kg,loss_percent,wait_days\n0,0,0\n' > farm/silage.csv
done

# A link that leads out of the farm's folder is refused.
mv farm/herd.csv herd.csv
ln -s ../herd.csv farm/herd.csv
expect_refusal herd.csv
