#!/bin/sh
# Runs several writers of the built program, $PROGRAM, at once, and kills imports as they run.
set -eu

"$PROGRAM" book init > /dev/null

add_many() {
  for n in $(seq 25); do
    "$PROGRAM" book add "$1 $n" --size "$n" --style a --subject b --minutes 30 > /dev/null
    "$PROGRAM" book search --size "$n" -n 9 | grep -qF "$1 $n "
  done
}

pids=
for writer in w x y z; do
  add_many "$writer" &
  pids="$pids $!"
done
for pid in $pids; do wait "$pid"; done
"$PROGRAM" book check | grep -F 'has 100 designs'

{ echo name,size,style,subject,minutes; seq 100000 | sed 's/$/,5,a,b,30/'; } > designs.csv
for delay in 0.02 0.05 0.07 0.09 0.11 0.13 0.2; do
  timeout -s KILL "$delay" "$PROGRAM" book import designs.csv || [ $? = 137 ]
  "$PROGRAM" book check | grep -E 'has (100|100,100) designs'
done

"$PROGRAM" book import designs.csv
"$PROGRAM" book check | grep -F 'has 100,100 designs'
[ "$(ls -A book | wc -l)" = 2 ] || { echo "files were left behind: $(ls -A book)"; exit 1; }
