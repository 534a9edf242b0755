#!/bin/sh
# Runs the README's examples through the built program.
set -e
examples=$(dirname "$0")/../examples
policy=$examples/groundnut.json

"$PROGRAM" "$policy" "$examples/readings.csv" --area 1.5 > statement.txt
diff "$examples/statement.txt" statement.txt

"$PROGRAM" "$policy" "$examples/stations.csv" --roll "$examples/roll.csv" > register.csv 2> total.txt
diff "$examples/register.csv" register.csv
echo "3 farms, Rs 30,756.25 to pay now" | diff - total.txt

"$PROGRAM" "$policy" "$examples/stations.csv" --roll register.csv > next.csv 2> total.txt
echo "3 farms, Rs 0.00 to pay now" | diff - total.txt
