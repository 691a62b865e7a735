#!/bin/sh
# However the input and --out lead to one file, the run is refused and the file is left alone.
# However they lead to two, it goes ahead.
set -eu

printf 'id\tparent\tdate\tpages\nbox\t\t\t0\n' > original
"$PROGRAM" original > expected
cp original in
ln -s in soft
ln in hard

for from in in soft hard; do
  for given in "$from" "< $from" "- < $from" "/dev/stdin < $from" "/dev/fd/3 3< $from"; do
    for out in in ./in "$PWD/in" soft hard; do
      echo "$given -o $out"
      code=0
      eval "\"\$PROGRAM\" $given -o \"\$out\"" 2> err || code=$?
      cmp original "$out"
      [ "$code" = 2 ]
      grep -q 'would replace the input' err
    done

    # Once it's a new file, and once it's a copy of the input.
    for prepare in "rm -f other" "cp original other"; do
      $prepare
      eval "\"\$PROGRAM\" $given -o other"
      cmp expected other
    done
  done
done

# Standard input doesn't count when a file is named.
cp original other
"$PROGRAM" in -o other < other
cmp expected other

# Nor can --out lead to the issued file.
cp expected in
for from in in soft hard; do
  for out in in ./in "$PWD/in" soft hard; do
    echo "--issued $from -o $out"
    code=0
    "$PROGRAM" original --issued "$from" -o "$out" 2> err || code=$?
    cmp expected "$out"
    [ "$code" = 2 ]
    grep -q 'would replace the issued file' err
  done
done
