#!/bin/sh
# However --out leads to a file with something in it, a run with --issued is refused and the file is
# left alone. Wherever nothing would be replaced, the run goes ahead.
set -eu

printf 'id\tparent\tdate\tpages\nbox\t\t\t1\n' > in
"$PROGRAM" in > issued
echo > feed
mkdir folder
touch kept
ln kept hard
ln -s kept soft
ln -s ../soft folder/stdout

# A copy of the issued file has just the bytes that would be written.
for contents in feed issued; do
  cat "$contents" > kept
  before=$(ls -Ail kept)
  for out in kept ./kept "$PWD/kept" hard soft folder/stdout "kept >> kept" "soft >> kept" \
    "/dev/fd/3 3>> kept" "/dev/fd/3 3<> kept"; do
    for options in "" --corrections; do
      echo "$contents: $options -o $out"
      code=0
      eval "\"\$PROGRAM\" in --issued issued $options -o $out" 2> err || code=$?
      [ "$code" = 2 ]
      grep -q -e '--out .*choose a new name' err
      cmp "$contents" kept
      [ "$(ls -Ail kept)" = "$before" ]
    done
  done
done

# A file that's read is refused in the same words.
for out in in issued; do
  code=0
  "$PROGRAM" in --issued issued -o "$out" 2> err || code=$?
  [ "$code" = 2 ]
  grep -q -e '--out .*choose a new name' err
done

for prepare in "rm kept" ": > kept"; do
  for out in kept soft "/dev/fd/3 3>> kept"; do
    echo "$prepare: -o $out"
    eval "$prepare"
    eval "\"\$PROGRAM\" in --issued issued -o $out"
    cmp issued kept
  done
done

# A standard stream is only added to, wherever it's been sent.
for out in - /dev/stdout /dev/./stdout /dev/../dev/stdout /dev/fd/1; do
  echo "-o $out"
  echo > log
  "$PROGRAM" in --issued issued -o "$out" >> log
  cat feed issued | cmp - log
done

echo > log
"$PROGRAM" in --issued issued -o /dev/stderr 2>> log
echo 'family-order: no new pages' | cat feed issued - | cmp - log

"$PROGRAM" in --issued issued -o /dev/null
mkfifo pipe
"$PROGRAM" in --issued issued -o pipe &
cmp issued pipe
wait $!

# Without --issued, a file is replaced.
echo > kept
"$PROGRAM" in -o kept
cmp issued kept
