# Reviews

## 2027-01-07, at 9904414
**No bug found.**

### What I tried
- About 47,000 random `--notes` games against a separate model, written from NOTES.md. They had 3 to 25
  melons, tolerances from 0 to 1000, ties, gaps at the edge of the tolerance, and notes near 0 and
  1000000. The news, grid, hints, both kinds of `why`, grades, lucky notes and closing proofs all
  agreed with it. So did the refusal of another 43,000 lists. I didn't model the stallholder's count.
- 240 seeded games, of every size. Each played the same again from its last line, and the same from its
  notes, apart from that line.
- 25 evenly spaced notes, rising, falling and shuffled, with all 300 pairs thumped or with none. The
  slowest game took 0.3 seconds.
- About 50 odd command lines: empty, signed, huge, padded, split and repeated lists, bytes that aren't
  text, and `--notes` beside the other options.
- Odd input: CRLF, a byte order mark, NUL, no last newline, Ctrl-D at a terminal, closed input, closed
  or full output, and the game piped into itself.

### For the owner to decide
README.md or NOTES.md gives each of these as a rule, so none is counted as a bug.
1. **Some well-formed lists are refused.** `--notes 5,9,9` and `--notes 10,11,12` exit with 2. The
   ticket says that any such list is dealt as it stands, but SPEC.md says that no such pile is dealt.
   The program follows SPEC.md. This is the open question in NOTES.md.
2. **Sound reasoning from SPEC.md's promise can be graded lucky.** With `--notes 112,115,110`, type
   `ab`, `ac` and `pick a`. A sounds like both of the others, so it's the middle melon in every pile
   that could be dealt. The grade is LUCKY, and the notes shown against it are A 109, B 112 and C 110,
   which `--notes` itself refuses. README.md explains that only thumps count, but the game doesn't.
3. **A friend can see the notes before playing.** The game keeps them hidden, but the only way to give
   them is on the command line, which stays on the screen above the welcome.

## 2027-01-07, second review, at b956cdc
**No bug found.** I looked where the review above didn't.

### What I tried
- The stallholder, on 3,000 seeded and hand-set piles of every size. Following her hints from the start
  always ended in a proof and a draw. From a part-played game, her finishing thumps were her hints, and
  her count and the winning margin were right.
- 21,000 charts from 4,000 games, against a list of every pile that fits, with no reasoning by chains.
  That was 3 and 5 melons at tolerances 0 to 3, and 7 melons at 0 and 1. The grid, its counts and labels,
  who's still in the running, `why`'s advice to look for a third melon, and proved or lucky all agreed.
- A seeded game at each of the 12,012 pairs of size and tolerance. Every pile was fair, no game took
  0.1 seconds, and each printed just what the build from before `--notes` (9a4ffe7) prints. Over 3,500
  seeds, each of 7 letters was the middle melon about as often.
- All 23 given cases, through the built program.
- At a terminal: stop and continue, a resize, a hang-up, Ctrl-C, erased text and arrow keys. Also
  non-blocking input and output, input a byte at a time, two games reading one file, a 10 MB line
  (2.5 seconds) and 200,000 lines (0.5 seconds).
- `--help` beside bad options, odd spellings of numbers, and ordinary words typed as moves.

### For the owner to decide
None of these breaks a rule, so none is counted as a bug. The three above still stand.
1. **Ctrl-C loses a random pile.** The seed is given only in the last line. `quit` and Ctrl-D print that,
   but Ctrl-C doesn't, so the pile can't be dealt again.
2. **A two-letter word can cost a thump.** With `--melons 25`, typing `hi`, `no` or `ok` thumps that
   pair, and it counts against the stallholder.
3. **The stallholder is weak when many notes repeat.** With twelve 0s, a 50 and twelve 100s, she takes
   136 thumps, where a seeded pile of 25 takes her about 48. On one pile she took 278 of the 300 pairs.
   NOTES.md says that her count isn't the fewest possible, but here she's hardly a rival.
4. **`chart` shows a little less than "all that follows".** With `--notes 20,10,12,14,30`, the thumps `ab`,
   `bc` and `cd` show that A can't sound lower than D. The grid has `.` there, as for a pair of which
   nothing is known. NOTES.md names this gap, but `help` and README.md promise all.
