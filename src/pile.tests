test "a middle melon that is only told apart through other melons is fair" {
  expect Pile.of([4, 0, 2], 3)?.middle == 2
}

test "a pile is refused if its middle melon has a double" {
  expect Pile.of([0, 1, 2], 3) is none            // All three sound alike.
  expect Pile.of([0, 10, 20, 21, 40], 3) is none  // Nothing separates 20 from 21.
  expect Pile.of([0, 5, 5], 0) is none
  expect Pile.of([0, 17, 20, 21, 40], 3)?.middle == 2  // 17 is close to 20, but not to 21.
}

test "melons away from the middle may be doubles" {
  expect Pile.of([0, 0, 10, 20, 21], 3)?.middle == 2
}

test "a pile without a middle is refused" {
  expect Pile.of([], 0) is none
  expect Pile.of([0, 10, 20, 30], 0) is none
}

test "a deal's middle is the middle of its sorted notes, and no other melon sounds just like it" (
  size: PileSize,
  tolerance: Tolerance,
  seed: u64,
) {
  pile = deal(size, tolerance, seed)
  middle_note = pile.notes[pile.middle]
  expect middle_note == pile.notes.sorted()[size / 2]

  sounds = pile.notes.map(note => pile.notes.map(other => hear(note, other, tolerance)))
  expect sounds.count(row => row == sounds[pile.middle]) == 1
  expect tolerance == 0 or sounds[pile.middle].count(sound => sound is :too_close) >= 2
}

test "every size can be dealt, for sharp ears and dull ones" {
  size = 2 * each(1..=12) + 1
  expect deal(size, each(0, 1, 2, 3, 1000), 1).notes.size == size
}

test "a seed repeats its pile, and the middle melon can be anywhere" {
  expect deal(7, 3, 5).notes == deal(7, 3, 5).notes
  var middles = Set<Melon>()
  for seed in 0..100 { middles.add(deal(7, 3, u64(seed)).middle) }
  expect middles.size == 7
}
