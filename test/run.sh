#!/bin/sh
# Runs the built program, $PROGRAM, on real files and pipes. It starts in an empty folder.
set -eu

printf 'id\tparent\tdate\tpages\nmemo\tbox\t2024-03-09\t2\nbox\t\t\t0\n' > in
{
  printf 'depth\tfirst_page\tlast_page\tstatus\tid\tparent\tdate\tpages\n'
  printf '0\t\t\tok\tbox\t\t\t0\n'
  printf '1\t1\t2\tok\tmemo\tbox\t2024-03-09\t2\n'
} > expected

"$PROGRAM" in -o out
diff expected out
cat in | "$PROGRAM" | diff expected -

code=0
printf 'stray\tlost\t\t1\n' | cat in - | "$PROGRAM" > out 2> err || code=$?
[ "$code" = 1 ]
grep -q '1 document marked missing-parent' err

cp in kept
code=0
"$PROGRAM" -o in < in 2> err || code=$?
cmp kept in
[ "$code" = 2 ]

# A pipe that never ends is still refused, if its lines end in CR alone.
code=0
{ cat in; yes | tr '\n' '\r'; } | "$PROGRAM" > out 2> err || code=$?
[ "$code" = 2 ]
grep -q 'line 4: .* CR' err

# The issued file may be a pipe too, and one that's cut short or never ends is refused.
cat expected | "$PROGRAM" in --issued /dev/stdin 2> err | diff expected -
grep -q 'no new pages' err
code=0
printf %s "$(cat expected)" | "$PROGRAM" in --issued /dev/stdin > out 2> err || code=$?
[ "$code" = 2 ]
grep -q 'issued line 3: .* cut short' err
for start in /dev/null expected; do
  code=0
  cat "$start" /dev/zero | "$PROGRAM" in --issued /dev/stdin -T . > out 2> err || code=$?
  [ "$code" = 2 ]
  [ ! -s out ]
done

"$PROGRAM" --help | grep -q usage
