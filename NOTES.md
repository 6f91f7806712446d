# Notes

## Open questions about the spec
There are none.

## Rules that must always hold
1. The notes and my ear's tolerance never change during a game, and every thump tells the truth
   about them.
2. The chart never tells me something that doesn't follow from my thumps.
3. My pick is called proved only when my thumps force it.
4. My pick is called lucky only when it's right and my thumps really left room for it to be wrong.
5. I'm never dealt a pile whose middle melon can't be told from the others, so enough thumping
   always earns a proof. That goes for `--notes` too.
6. Until the game ends, I learn nothing about the notes except through my thumps.
7. `why` tells me to look for a third melon only if, for all I've heard, there could be one that
   differs from just one of the two.
8. When `why` says that no thump can show that either is higher, none ever does.
9. The thumps kept for a settled melon force the first line of `why A` by themselves, and wouldn't if
   any one were left out.
10. Each chain is made of thumps that were really heard, and shows what its line says.
11. The stallholder's finishing thumps never change my grade or my count.
12. A game with `--notes` is played on exactly the notes that I gave, in that order.
13. Without `--notes`, a seed deals the pile that it always has, and the game is the same.
14. The two melons that a refusal names really can't be told apart at that tolerance, and one of them
    has the middle note. They're said to share it only if they do.

## Other rules
- The tolerance is announced. The chart reasons with it, and with the fact that notes are whole numbers.
- A proof may not lean on how piles are dealt. The thumps force a pick when it has the middle note in
  every pile of whole-number notes that would have sounded the same, whether or not the market would
  deal that pile.
- A possible tie doesn't spoil a proof. If the thumps show that a melon has the middle note, it's
  proved, even if another could share that note.
- A wrong pick is called wrong.
- A gap of exactly the tolerance is too close to call.
- Two melons may share a note, but none shares the middle melon's.
- In a pile from a seed, at least one other melon sounds like the middle one, unless the tolerance is 0.
  A pile from `--notes` needs none.
- `--notes` is refused beside `--melons` or `--seed`, even if they agree with it. If it's given twice,
  the last list counts, as with any option.
- A note in `--notes` may have leading zeros. The message for a bad list names its first bad note by
  position, or else the wrong count, or else the first two melons in the alphabet that share the middle
  note, or else the middle melon and the first in the alphabet that it can't be told from.
- The other notes shown for a lucky pick may be below 0 or above 1000000.
- After a pick, the last line of a game with `--notes` gives them in my order, without leading zeros,
  and the tolerance. Without a pick, it says only that the pile was set by hand.
- Thumping a pair again isn't counted. A new pair is counted even if the chart knew how it would sound.
- For an unranked pair that's known to sound alike, `why` says that no melon differs from just one as
  soon as the chart knows how every other melon sounds beside each of the two. Until then it says to
  look for one, whatever the hidden notes are. A sound is known if it was thumped, or follows from
  other thumps.
- `why A` refuses a bad letter as `pick` does.
- For a settled melon, `why A` thins the counted thumps from newest to oldest. It drops each if the
  first line still follows without it and those already dropped. Some other set may be smaller.
- Its other lines say what the kept thumps alone show, so they may say "is no higher" or "is no lower"
  where the whole chart rules out a tie.
- For the middle melon, every other gets a line: the lower side, then the higher side, each
  alphabetically. A melon that's too low lists only those shown to be higher, and one that's too high
  only those shown to be lower.
- A line's chain is what's left when the kept thumps are thinned the same way, for that line alone. So
  it may be longer than the chain that `why A B` gives.
- For an unsettled melon, `why A` names every melon that it could be lower than, and then every one
  that it could be higher than. Each line is printed only if they're more than half the pile.
- After the stallholder's count comes what `why` would have said of my pick. A proved pick then gets
  the thumps that were dropped, if any.
- After a lucky or wrong pick, the stallholder carries on from my chart by her own hints, until she'd
  say to pick. Her thumps are listed, if any. Then comes `why` for the real middle melon, with her
  thumps counted after mine.
- Listed pairs go in the order thumped, twenty to a row, in capitals, each with its letters as first
  typed or hinted.
- The chart, `why`, hints and mistyped lines are free, and don't affect the grade.
- Only a proved pick can match or beat the stallholder. Her count is for the same pile, played from
  the start by her own hints. It isn't the fewest possible.
- A run is one game. `quit` or the end of the input leaves without showing the notes.
- Lost output is reported when the game ends, and doesn't stop it early.
- The exit code is 0 whatever the grade, 2 for a bad option, and 1 if the input can't be read.
  It's 101 if the output couldn't be written, and 141 if the output's reader has left.
