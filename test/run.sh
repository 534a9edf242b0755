#!/bin/sh
# Runs the README's example through the built program.
set -e
examples=$(dirname "$0")/../examples

"$PROGRAM" "$examples/groundnut.json" "$examples/readings.csv" --area 1.5 > statement.txt
diff "$examples/statement.txt" statement.txt
