#!/bin/sh
# Runs the built program on the example map, and on names that only a real disk can link.
set -eu
cp "$(dirname "$0")/../example/office.kml" map.kml

exits_with() {
  expected=$1
  shift
  status=0
  "$PROGRAM" "$@" > output 2>&1 || status=$?
  test "$status" = "$expected" || { echo "exit code $status, not $expected"; cat output; exit 1; }
}

exits_with 3 map.kml --copy shared.kml --review review.txt
test "$(cat output)" = "Places: 2 public, 3 restricted, 2 withheld. 2 items to review."
test "$(grep -c '<name>Consultation area [0-9]' shared.kml)" = 3
grep -q 'Open weekdays, 9 to 5.' shared.kml
if grep -iE 'heron|midsummer|ridge|gathering|graves|survey|ceremonial|lookat|jpg|511234' shared.kml; then
  exit 1
fi

grep -q 'has the name of Office map / Ceremonial sites / Heron Spring' review.txt
test "$(ls -l review.txt | cut -c 1-10)" = "-rw-------"

# README.md's example of a margin.
exits_with 3 map.kml --copy shared.kml --review review.txt --margin 100
test "$(cat output)" = "Places: 2 public, 3 restricted, 2 withheld. 2 items to review."
test "$(grep -c '<name>Consultation area [0-9]' shared.kml)" = 1
test "$(sed -n 4p review.txt)" = "Margin: 100 m."

# A link can't make an output overwrite the map, or leave the review under the copy's name.
cp map.kml original.kml
ln -s map.kml link.kml
exits_with 2 map.kml --copy link.kml --review review.txt
cmp map.kml original.kml
ln -s new.kml link.txt
exits_with 2 map.kml --copy new.kml --review link.txt
test ! -e new.kml

# A new sheet is private, and isn't written through a link.
exits_with 0 map.kml --new-sheet sheet.csv
test "$(ls -l sheet.csv | cut -c 1-10)" = "-rw-------"
exits_with 2 map.kml --new-sheet link.kml
cmp map.kml original.kml
exits_with 2 map.kml --new-sheet link.txt
test ! -e new.kml

# Nor can a link make an output overwrite the sheet.
cp sheet.csv original.csv
ln -s sheet.csv link.csv
exits_with 2 map.kml --copy shared.kml --review link.csv --sheet sheet.csv
exits_with 2 map.kml --copy sheet.csv --review review.txt --sheet link.csv
cmp sheet.csv original.csv
exits_with 3 map.kml --copy shared.kml --review review.txt --sheet link.csv

# README.md's example of a sheet, which is a new one with two columns filled in.
cp "$(dirname "$0")/../example/drawn.kml" drawn.kml
cp "$(dirname "$0")/../example/sheet.csv" filled.csv
exits_with 0 drawn.kml --new-sheet blank.csv
test "$(cat output)" = "Rows: 7."
test "$(tr -d '\r' < blank.csv)" = "$(sed -E '2,$s/,[^,]*,[^,]*,([a-z]+)$/,,,\1/' filled.csv)"
exits_with 3 drawn.kml --copy shared.kml --review review.txt --sheet filled.csv
test "$(cat output)" = "Places: 2 public, 1 restricted, 2 withheld. 1 item to review."
if grep -iE 'eagle|45KI|site 4|untitled' shared.kml; then exit 1; fi
grep -q 'has the name of Map / Sites / Site 4' review.txt
