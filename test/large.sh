#!/bin/sh
# Runs registers of a million entries, and one with a huge cell, through the built program.
set -eu

. "$(dirname "$0")/helpers.sh"

# expect_checked CODE REGISTER SUMMARY [OPTION...]
# Runs the program on the file in. It has to exit with CODE, print what's in the file REGISTER, and
# end its report with SUMMARY.
expect_checked() {
  exit_code=$1 register_file=$2 summary=$3
  shift 3
  expect_exit "$exit_code" "$PROGRAM" "$@" in
  cmp "$register_file" out
  test "$(tail -n 1 err)" = "$summary" ||
    { echo "expected '$summary', but got: $(tail -n 1 err)"; exit 1; }
}

# Prints the register, with each death spelled as $1. Every fourth burial is too early, and every
# fourth is impossible.
register() {
  awk -v death="$1" 'BEGIN {
    split("1850-04-02 1850-02-30 1849 1850/..", burials, " ")
    print "id,name,death,burial"
    for (i = 0; i < 1000000; i++) print i ",\"Bell, Ann\"," death "," burials[i % 4 + 1]
  }'
}

register '1850-03-xx ?~' > in
register '1850-03-XX%' > expected
expect_checked 1 expected \
  '1,000,000 entries: 250,000 burials before death, 250,000 other problems, 0 notes' \
  --leeway 3
test "$(wc -l < err)" -eq 500001

awk 'BEGIN { print "death,burial"; for (i = 0; i < 1000000; i++) printf "1-"; print ",1850" }' > in
expect_checked 1 in '1 entry: 0 burials before death, 1 other problem, 0 notes'

# Two ditto marks, a million lines apart.
awk 'BEGIN {
  print "name,death,burial"
  for (i = 0; i < 1000000; i++) print (i % 999999 ? "Ann" : "\"") ",185x,1849"
}' > in
expect_checked 1 in '1 entry: 0 burials before death, 1 other problem, 0 notes'
grep -q '^line 2: malformed: .*ditto.* lines 2 to 1000001 ' err

# With --any-digit, the dates that take the longest search or give the most notes.
blotted_register() {
  awk 'BEGIN {
    split("XXX1-02-29 XXXX-XX-31 XXXX-02-29 1850-11-3X/1850-X2-31", deaths, " ")
    split("XX01-02-29/XXXX-XX-32 -XXXX-XX-X1 XXXX-XX-XX 1850-X3/1850-X4", burials, " ")
    print "death,burial"
    for (i = 0; i < 1000000; i++) print deaths[i % 4 + 1] "," burials[i % 4 + 1]
  }'
}

blotted_register > in
expect_checked 1 in \
  '1,000,000 entries: 500,000 burials before death, 750,000 other problems, 1,000,000 notes' \
  --any-digit

# With --within, every other burial is a day late.
awk 'BEGIN {
  print "death,burial"
  for (i = 0; i < 1000000; i++) print "1850-03~," (i % 2 ? "1850-04-11" : "1850-04-10")
}' > in
expect_checked 1 in \
  '1,000,000 entries: 0 burials before death, 500,000 other problems, 0 notes' \
  --leeway 3 --within 7
test "$(grep -c '^line [0-9]*[13579]: late: burial "1850-04-11" ' err)" -eq 500000

# With no leeway, each of those is late but for its mark.
expect_checked 0 in \
  '1,000,000 entries: 0 burials before death, 0 other problems, 1,000,000 notes' \
  --within 7
test "$(grep -c '^line [0-9]*: note: give --leeway .* more than 7 days after ' err)" -eq 1000000

# A ditto mark, a million lines above the next quoted cell.
awk 'BEGIN {
  print "name,death,burial"
  for (i = 0; i < 1000000; i++) print (i ? "Ann" : "\"") ",1850,1851"
  print "\"Bell, Ann\",1850,1851"
}' > in
expect_exit 2 "$PROGRAM" in
test ! -s out
grep -q '^burial-dates: line 2: a quote joins this line to line 1000002, where ' err
