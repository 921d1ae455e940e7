#!/bin/sh
# Sets a run's folder aside, or repoints its link, and starts another run under the old name.
set -eu

season="$(dirname "$0")/../examples/season.json"
sed 's/"cm_per_h": 0.3/"cm_per_h": 0.1/' "$season" > other.json
"$PROGRAM" "$season" whole > printed

first='' second=''
trap 'kill -KILL $first $second 2> /dev/null || true' EXIT

# hold PROCESS: stops a run once it has opened its tables.
hold() {
  until test -s out/profiles.INCOMPLETE.csv; do kill -0 "$1"; sleep 0.01; done
  kill -STOP "$1"
}

for way in folder link; do
  rm -rf out aside fresh
  if test $way = link; then mkdir aside fresh; ln -s aside out; fi
  "$PROGRAM" "$season" out > printed & first=$!
  hold $first

  if test $way = link; then ln -sfn fresh out; else mv out aside; fi
  "$PROGRAM" other.json out > other.printed & second=$!
  hold $second

  kill -CONT $first
  wait $first
  first=''
  diff -r whole aside
  grep -q '^INCOMPLETE' out/summary.txt
  test ! -e out/flows.csv

  kill -CONT $second
  wait $second
  second=''
  cmp other.printed out/summary.txt
  tail -n 1 out/flows.csv | grep -q '^2880,25.2,'
done
