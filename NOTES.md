# Notes

## Open questions about the spec
- **Is the player told the tolerance?** The spec only says that it's fixed. Here it's announced, and
  the chart reasons with it, and with the fact that notes are whole numbers.
- **May a proof lean on how piles are dealt?** Here it may not. The thumps force a pick when it has
  the middle note in every pile of whole-number notes that would have sounded the same, whether or
  not the market would deal that pile. So with `--melons 3 --seed 1`, `ab`, `ac`, `pick a` is lucky,
  though A is the middle of every fair pile that sounds like that. The alternative is to count only
  fair piles, and call it proved.
- **Does a possible tie spoil a proof?** Here it doesn't. With a small tolerance, the thumps can show
  that a melon has the middle note while leaving room for another to share it. That pick is proved.
- **What is a wrong pick called?** The spec names only proved and lucky. A wrong pick is called wrong.
- **Should `why` say when two melons can never be ranked?** Here, for any unranked pair that sounds
  alike, it says to look for a melon that differs from just one, even if all of them have been tried.
  The alternative is to say that there's none.
- **Should a full disk stop the game?** Here the game plays on unseen, and reports the lost output
  when it ends. The alternative is to stop at the first reply that can't be written.

## Rules that must always hold
1. The notes and my ear's tolerance never change during a game, and every thump tells the truth
   about them.
2. The chart never tells me something that doesn't follow from my thumps.
3. My pick is called proved only when my thumps force it.
4. My pick is called lucky only when it's right and my thumps really left room for it to be wrong.
5. I'm never dealt a pile whose middle melon can't be told from the others, so enough thumping
   always earns a proof.
6. Until the game ends, I learn nothing about the notes except through my thumps.

## Other rules
- A gap of exactly the tolerance is too close to call.
- Two melons may share a note, but none shares the middle melon's.
- Unless the tolerance is 0, at least one other melon sounds like the middle one.
- Thumping a pair again isn't counted. A new pair is counted even if the chart knew how it would sound.
- The grid shows each pair's ranking and sound, if they're known. It doesn't show that just one of the
  three sounds has been ruled out.
- The chart, `why`, hints and mistyped lines are free, and don't affect the grade.
- Only a proved pick can match or beat the stallholder. Her count is for the same pile, played from
  the start by her own hints. It isn't the fewest possible.
- A run is one game. `quit` or the end of the input leaves without showing the notes.
- The exit code is 0 whatever the grade, 2 for a bad option, and 1 if the input can't be read.
  It's 101 if the output couldn't be written, and 141 if the output's reader has left.
