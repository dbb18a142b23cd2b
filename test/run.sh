#!/bin/sh
# Runs the built program, $PROGRAM, in an empty folder.
set -eu

printf 'quechua: wasi-pi\ngloss: house-LOC\ntranslation: at home\n' > good.txt
"$PROGRAM" good.txt > page.svg
grep -qF '>-LOC</text>' page.svg

sed 's/-LOC//' good.txt > bad.txt
code=0
"$PROGRAM" bad.txt > page.svg 2> errors || code=$?
test "$code" = 1
test ! -s page.svg
grep -qF 'bad.txt:2: "wasi-pi" has 2 parts' errors
