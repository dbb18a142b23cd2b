#!/bin/sh
# Runs the built program, $PROGRAM, in an empty folder.
set -eu

printf 'quechua: wasi-pi\ngloss: house-LOC\ntranslation: at home\n' > good.txt
"$PROGRAM" good.txt > page.svg
grep -qF '>-LOC</text>' page.svg

sed 's/-LOC//' good.txt > bad.txt
code=0
"$PROGRAM" bad.txt > page.svg 2> errors || code=$?
test "$code" = 1
test ! -s page.svg
grep -qF 'bad.txt:2: "wasi-pi" has 2 parts' errors

# Whatever is printed, a full disk gives the same message and exit code. The saved page stays.
for arguments in 'good.txt' 'good.txt --out pages' 'good.txt --hide gloss --answers' '--help'; do
  code=0
  "$PROGRAM" $arguments > /dev/full 2> errors || code=$?
  test "$code" = 2
  test "$(cat errors)" = 'wordparts: "standard output": the disk is full'
done
grep -qF '>-LOC</text>' pages/page-001.svg
