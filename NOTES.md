# Notes

## Open questions about the spec
There are none.

## Rules that must always hold
1. The notes and my ear's tolerance never change during a game, and every thump tells the truth
   about them.
2. The chart never tells me something that doesn't follow from my thumps.
3. My pick is called proved only when my thumps force it. It's called lucky only when it's right and
   they really left room for it to be wrong.
4. I'm never dealt a pile whose middle melon can't be told from the others, from a seed or from
   `--notes`, so enough thumping always earns a proof.
5. Until the game ends, I learn nothing about the notes except through my thumps.
6. `why` sends me after a third melon only if, for all I've heard, there could be one that differs
   from just one of the two. When it says instead that no thump can show that either is higher, none
   ever does.
7. The thumps kept for a settled melon force the first line of `why A` by themselves, and wouldn't if
   any one were left out. Each chain is made of thumps that were really heard, and shows what its
   line says.
8. The stallholder's finishing thumps never change my grade or my count.
9. I get the pile that I ask for. A seed always deals the same pile, and `--notes` deals exactly the
   notes that I gave, in that order.
10. The two melons that a refusal names really can't be told apart at that tolerance, and one of them
    has the middle note. They're said to share it only if they do.

## Other rules
**The pile**
- In a pile from a seed, at least one other melon sounds like the middle one, unless the tolerance is 0.
- If an option is given twice, the last value counts.
- A note in `--notes` may have leading zeros.
- The message for a bad list names its first bad note by position, or else the wrong count. Only a
  list with neither fault is refused over its middle melon.

**`why A`**
- It refuses a bad letter as `pick` does.
- For a settled melon, it thins the counted thumps from newest to oldest, and drops each if the first
  line still follows without it and those already dropped. Each other line says what the kept thumps
  alone show, so it may say "is no higher" or "is no lower" where the whole chart rules out a tie. Its
  chain is what's left when the kept thumps are thinned the same way for that line alone, so it may be
  longer than the chain that `why A B` gives.
- For the middle melon, every other gets a line: the lower side, then the higher side, each
  alphabetically. A melon that's too low lists only those shown to be higher, and one that's too high
  only those shown to be lower.
- For an unsettled melon, it names every melon that it could be lower than, and then every one that it
  could be higher than. Each line is printed only if they're more than half the pile.

**The ending**
- A possible tie doesn't spoil a proof. If the thumps show that a melon has the middle note, it's
  proved, even if another could share that note.
- The other notes shown for a lucky pick may be below 0 or above 1000000.
- The stallholder's count is for the same pile, played from the start by her own hints. It isn't the
  fewest possible.
- When she finishes the job, she follows her own hints until she'd say to pick. In the proof that
  follows, her thumps are counted after mine.
- Listed pairs go in the order thumped, twenty to a row, in capitals, each with its letters as first
  typed or hinted. A list with no pairs is left out, with its heading.
- After a pick, the last line of a game with `--notes` gives them in my order, without leading zeros,
  and the tolerance.
- Lost output is reported when the game ends, and doesn't stop it early.
