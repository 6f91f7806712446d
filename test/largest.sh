#!/bin/sh
# Takes the largest pile through every command, with every pair thumped, and every pair and
# melon explained.
set -eu

melons='A B C D E F G H I J K L M N O P Q R S T U V W X Y'
for a in $melons; do
  for b in $melons; do printf '%s %s\nwhy %s %s\n' "$a" "$b" "$a" "$b"; done
  printf 'chart\nhint\nwhy %s\n' "$a"
done > moves

seeded='--melons 25 --seed 18446744073709551615'
widest="--notes $(seq -f %.0f -s , 0 40000 920000),1000000"
# Each of these sounds like its neighbors, and like no other.
closest="--notes $(seq -f %.0f -s , 1000000 -1000 976000)"

for options in "$seeded --tolerance 0" "$seeded --tolerance 1" "$seeded --tolerance 1000" \
  "$widest --tolerance 0" "$closest --tolerance 1000"; do
  play() { "$PROGRAM" $options; }
  middle=$(play < moves | sed -n 's/.*That settles it: \(.\) .*/\1/p')
  { cat moves; echo "pick $middle"; } | play > out
  grep -q "^PROVED in 300 thumps. The middle melon had to be $middle" out
  sed -n '/^PROVED/,$p' out > ending
  test "$(grep -c '^  . is .*: ' ending)" -eq 24
  kept=$(sed -n 's/^  That takes \(.*\) of the 300 thumps.$/\1/p' ending)
  dropped=$(grep -E '^ ( [A-Y]{2}){1,20}$' ending | wc -w)
  test $((kept + dropped)) -eq 300

  echo "pick $middle" | play > out
  grep -q '^LUCKY after 0 thumps' out
  grep -q '^The stallholder finishes the job:' out
  grep -q "^$middle must have the middle note" out
done

# A huge line of bytes that aren't text is only a mistake.
{ head -c 1000000 /dev/zero | tr '\0' '\377'; printf '\na b\n'; } | "$PROGRAM" > out
grep -q '^Type two letters' out
grep -q '^Thump 1' out
