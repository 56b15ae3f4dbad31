#!/bin/sh
# Runs registers of a million entries, and one with a huge cell, through the built program.
set -eu

# Prints the register, with each death spelled as $1. Every fourth burial is too early, and every
# fourth is impossible.
register() {
  awk -v death="$1" 'BEGIN {
    split("1850-04-02 1850-02-30 1849 1850/..", burials, " ")
    print "id,name,death,burial"
    for (i = 0; i < 1000000; i++) print i ",\"Bell, Ann\"," death "," burials[i % 4 + 1]
  }'
}

register '1850-03-xx ?~' > in
register '1850-03-XX%' > expected
code=0
"$PROGRAM" --leeway 3 in > out 2> err || code=$?
test "$code" = 1
cmp expected out
test "$(wc -l < err)" -eq 500001
test "$(tail -n 1 err)" = \
  '1,000,000 entries: 250,000 burials before death, 250,000 other problems, 0 notes'

awk 'BEGIN { print "death,burial"; for (i = 0; i < 1000000; i++) printf "1-"; print ",1850" }' > in
code=0
"$PROGRAM" in > out 2> err || code=$?
test "$code" = 1
cmp in out
test "$(tail -n 1 err)" = '1 entry: 0 burials before death, 1 other problem, 0 notes'

# Two ditto marks, a million lines apart.
awk 'BEGIN {
  print "name,death,burial"
  for (i = 0; i < 1000000; i++) print (i % 999999 ? "Ann" : "\"") ",185x,1849"
}' > in
code=0
"$PROGRAM" in > out 2> err || code=$?
test "$code" = 1
cmp in out
grep -q '^line 2: malformed: .*ditto.* lines 2 to 1000001 ' err
test "$(tail -n 1 err)" = '1 entry: 0 burials before death, 1 other problem, 0 notes'

# With --any-digit, the dates that take the longest search or give the most notes.
blotted_register() {
  awk 'BEGIN {
    split("XXX1-02-29 XXXX-XX-31 XXXX-02-29 1850-11-3X/1850-X2-31", deaths, " ")
    split("XX01-02-29/XXXX-XX-32 -XXXX-XX-X1 XXXX-XX-XX 1850-X3/1850-X4", burials, " ")
    print "death,burial"
    for (i = 0; i < 1000000; i++) print deaths[i % 4 + 1] "," burials[i % 4 + 1]
  }'
}

blotted_register > in
code=0
"$PROGRAM" --any-digit in > out 2> err || code=$?
test "$code" = 1
cmp in out
test "$(tail -n 1 err)" = \
  '1,000,000 entries: 500,000 burials before death, 750,000 other problems, 1,000,000 notes'

# With --within, every other burial is a day late.
awk 'BEGIN {
  print "death,burial"
  for (i = 0; i < 1000000; i++) print "1850-03~," (i % 2 ? "1850-04-11" : "1850-04-10")
}' > in
code=0
"$PROGRAM" --leeway 3 --within 7 in > out 2> err || code=$?
test "$code" = 1
cmp in out
test "$(grep -c '^line [0-9]*[13579]: late: burial "1850-04-11" ' err)" -eq 500000
test "$(tail -n 1 err)" = \
  '1,000,000 entries: 0 burials before death, 500,000 other problems, 0 notes'

# With no leeway, each of those is late but for its mark.
"$PROGRAM" --within 7 in > out 2> err
cmp in out
test "$(grep -c '^line [0-9]*: note: give --leeway .* more than 7 days after ' err)" -eq 1000000
test "$(tail -n 1 err)" = \
  '1,000,000 entries: 0 burials before death, 0 other problems, 1,000,000 notes'

# A ditto mark, a million lines above the next quoted cell.
awk 'BEGIN {
  print "name,death,burial"
  for (i = 0; i < 1000000; i++) print (i ? "Ann" : "\"") ",1850,1851"
  print "\"Bell, Ann\",1850,1851"
}' > in
code=0
"$PROGRAM" in > out 2> err || code=$?
test "$code" = 2
test ! -s out
grep -q '^burial-dates: line 2: a quote joins this line to line 1000002, where ' err
