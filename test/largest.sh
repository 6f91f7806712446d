#!/bin/sh
# Takes the largest pile through every command, with every pair thumped and explained.
set -eu

melons='A B C D E F G H I J K L M N O P Q R S T U V W X Y'
for a in $melons; do
  for b in $melons; do printf '%s %s\nwhy %s %s\n' "$a" "$b" "$a" "$b"; done
  printf 'chart\nhint\n'
done > moves

for tolerance in 0 1 1000; do
  play() { "$PROGRAM" --melons 25 --tolerance "$tolerance" --seed 18446744073709551615; }
  middle=$(play < moves | sed -n 's/.*That settles it: \(.\) .*/\1/p')
  { cat moves; echo "pick $middle"; } | play > out
  grep -q "^PROVED in 300 thumps. The middle melon had to be $middle" out
  echo "pick $middle" | play | grep -q '^LUCKY after 0 thumps'
done

# A huge line of bytes that aren't text is only a mistake.
{ head -c 1000000 /dev/zero | tr '\0' '\377'; printf '\na b\n'; } | "$PROGRAM" > out
grep -q '^Type two letters' out
grep -q '^Thump 1' out
