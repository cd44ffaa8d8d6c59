#!/bin/sh
# Lists and searches by words a million designs that have several subjects, with the built program,
# $PROGRAM, and compares the answers with a scan.
set -eu

awk 'BEGIN {
  srand(1)
  print "name,size,style,subject,minutes"
  for (i = 0; i < 1000000; i++) {
    printf "d%d,1,s%d/t,\"", i, i % 3000
    for (n = i % 3; n >= 0; n--) {
      g = int(rand() * 2000)
      printf "k%d/f%d/g%d%s", g % 10, g % 100, g, n ? "," : "\",30\n"
    }
  }
}' > designs.csv

# Two imports leave two segments, and the second replaces 100,000 designs of the first.
"$PROGRAM" book init
head -n 800001 designs.csv | "$PROGRAM" book import -
{ head -n 1 designs.csv; tail -n 300000 designs.csv; } | "$PROGRAM" book import -

awk -F'"' 'NR > 1 {
  for (n = split($2, parts, /[,\/]/); n > 0; n -= 3) {
    path = ""
    for (at = n - 2; at <= n; at++) {
      path = path (path == "" ? "" : "/") parts[at]
      if (counted[path] != NR) { counted[path] = NR; count[path]++ }
    }
  }
} END { for (path in count) print count[path], path }' designs.csv | LC_ALL=C sort -k 2 > expected
"$PROGRAM" book subjects | awk 'NR > 1 { print $1, $2 }' | cmp - expected

# The words give the same designs as their paths do, and the same reads.
"$PROGRAM" book search -n 1000000 --explain --subject g123,parent@1,f45@3 > by_words
"$PROGRAM" book search -n 1000000 --explain --subject k3/f23/g123,parent@1,k5/f45@3 | cmp - by_words

awk -F, '/\/g123[,"]/ { print 0, $1; next } /\/f23\// { print 1, $1; next } /\/f45\// { print 3, $1 }' \
  designs.csv | sort > expected
awk '$2 ~ /^d[0-9]/ { print $1, $2 }' by_words | sort | cmp - expected

# Two ladders on the subject: a design pays for both, and no entry is read for both.
awk -F, '/\/f23\// {
  print (/\/g123[,"]/ ? 0 : 1) + (/\/f45\// ? 0 : /k3\/f3\// ? 2 : 4), $1
}' designs.csv | sort > expected
search_both() {
  "$PROGRAM" book search -n 1000000 --explain --subject "$1" --subject "$2" > both
  awk '$2 ~ /^d[0-9]/ { print $1, $2 }' both | sort | cmp - expected
  awk 'NF == 0 { exit } NR > 1 { sum += $(NF - 1) } END { print sum }' both
}

"$PROGRAM" book search -n 1 --explain --subject any | awk 'NR == 2 { print $(NF - 1) }' > entries
search_both g123,parent@1 f45,f3@2,any@4 > first
search_both f45,f3@2,any@4 g123,parent@1 > second
cmp first entries
cmp second entries

# A refusal lists every category, however many there are.
code=0
"$PROGRAM" book search --style t > out 2> err || code=$?
[ "$code" = 1 ] && [ ! -s out ] && [ "$(grep -c '^  s[0-9]*/t$' err)" = 3000 ]
