#!/bin/sh
# Searches a million designs with the built program, $PROGRAM, and compares the answers with a scan.
set -eu

awk 'BEGIN {
  srand(1)
  print "name,size,style,subject,minutes"
  for (i = 0; i < 1000000; i++) {
    printf "d%d,%d,s%d/t%d,k%d/f%d/g%d,%d\n", i, 1 + rand() * 60, rand() * 10, rand() * 10,
      rand() * 10, rand() * 10, rand() * 20, 10 + rand() * 600
  }
}' > designs.csv

# Two imports leave two segments, and the second replaces 100,000 designs of the first.
"$PROGRAM" book init
head -n 800001 designs.csv | "$PROGRAM" book import -
{ head -n 1 designs.csv; tail -n 300000 designs.csv; } | "$PROGRAM" book import -
"$PROGRAM" book check | grep -F '1,000,000 designs'
"$PROGRAM" book export | cmp - designs.csv

search() {
  "$PROGRAM" book search --size 8..10,6..12@1,any@5 --style s1/t1,parent@2,any@7 \
    --subject k1/f1/g1,parent@1,parent@3 --minutes ..90 "$@"
}

awk -F, 'NR > 1 && $5 <= 90 && $4 ~ /^k1\// {
  size = ($2 >= 8 && $2 <= 10) ? 0 : ($2 >= 6 && $2 <= 12) ? 1 : 5
  style = ($3 == "s1/t1") ? 0 : ($3 ~ /^s1\//) ? 2 : 7
  subject = ($4 == "k1/f1/g1") ? 0 : ($4 ~ /^k1\/f1\//) ? 1 : 3
  print size + style + subject, $1
}' designs.csv | sort > expected

search -n 1000000 | awk '$1 ~ /^[0-9]+$/ { print $1, $2 }' | sort | cmp - expected

search -n 20 | awk 'NR > 1 { print $1 }' > penalties
sort -n expected | awk 'NR <= 20 { print $1 }' | cmp - penalties

# The store has some 20,000 pages, and a few designs take only a few of them.
pages=$(search -n 5 --explain | awk 'NF == 0 { done = 1 } NR > 1 && !done { sum += $NF } END { print sum }')
[ "$pages" -lt 500 ] || { echo "the search read $pages pages"; exit 1; }

# A changed byte costs a rescue one page of designs, and it counts them.
"$PROGRAM" book export --rescue | cmp - designs.csv
printf '\377\377' | dd of=book/1.segment bs=1 seek=1000000 conv=notrunc 2> /dev/null
code=0
"$PROGRAM" book export --rescue > rescued.csv 2> err || code=$?
lost=$((1000001 - $(wc -l < rescued.csv)))
[ "$code" = 3 ] && [ "$lost" -lt 200 ] || { echo "exit code $code, with $lost lost"; exit 1; }
grep -F "book/1.segment lost $lost designs" err
[ "$(diff designs.csv rescued.csv | grep -c '^[<>]')" = "$lost" ]
