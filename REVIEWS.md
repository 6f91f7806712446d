# Reviews

## 2027-01-07, at 9904414
**No bug found.**

### What I tried
- About 47,000 random `--notes` games against a separate model, written from NOTES.md. They had 3 to 25
  melons, tolerances from 0 to 1000, ties, gaps at the edge of the tolerance, and notes near 0 and
  1000000. The news, grid, hints, both kinds of `why`, grades, lucky notes and closing proofs all
  agreed with it. So did the refusal of another 43,000 lists. I didn't model the stallholder's count.
- 240 seeded games, of every size. Each played the same again from its last line, and the same from its
  notes, apart from that line.
- 25 evenly spaced notes, rising, falling and shuffled, with all 300 pairs thumped or with none. The
  slowest game took 0.3 seconds.
- About 50 odd command lines: empty, signed, huge, padded, split and repeated lists, bytes that aren't
  text, and `--notes` beside the other options.
- Odd input: CRLF, a byte order mark, NUL, no last newline, Ctrl-D at a terminal, closed input, closed
  or full output, and the game piped into itself.

### For the owner to decide
README.md or NOTES.md gives each of these as a rule, so none is counted as a bug.
1. **Some well-formed lists are refused.** `--notes 5,9,9` and `--notes 10,11,12` exit with 2. The
   ticket says that any such list is dealt as it stands, but SPEC.md says that no such pile is dealt.
   The program follows SPEC.md. This is the open question in NOTES.md.
2. **Sound reasoning from SPEC.md's promise can be graded lucky.** With `--notes 112,115,110`, type
   `ab`, `ac` and `pick a`. A sounds like both of the others, so it's the middle melon in every pile
   that could be dealt. The grade is LUCKY, and the notes shown against it are A 109, B 112 and C 110,
   which `--notes` itself refuses. README.md explains that only thumps count, but the game doesn't.
3. **A friend can see the notes before playing.** The game keeps them hidden, but the only way to give
   them is on the command line, which stays on the screen above the welcome.
