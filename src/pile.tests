test "a middle melon that is only told apart through other melons is fair" {
  expect Pile([4, 0, 2], 3).middle == 2
}

test "a pile is refused if its middle melon has a twin" {
  expect Pile([0, 5, 5], 0) fails :shared_middle(1, 2)
}

test "a pile is refused if its middle melon has a double" {
  expect Pile([0, 1, 2], 3) fails :unclear_middle(1, 0, 3)  // All three sound alike.

  // Nothing separates 20 from 21.
  expect Pile([0, 10, 20, 21, 40], 3) fails :unclear_middle(2, 3, 3)
  expect Pile([0, 17, 20, 21, 40], 3).middle == 2  // 17 is close to 20, but not to 21.
}

test "melons away from the middle may be twins or doubles" {
  expect Pile([0, 0, 10, 20, 21], 3).middle == 2
}

test "a pile without a middle is refused" {
  expect Pile([], 0) fails :bad_count(0)
  expect Pile([0, 10, 20, 30], 0) fails :bad_count(4)
}

test "a deal's middle is the middle of its sorted notes, and no other melon sounds just like it" (
  size: PileSize,
  tolerance: Tolerance,
  seed: u64,
) {
  pile = deal(size, tolerance, seed)
  middle_note = pile.notes[pile.middle]
  expect middle_note == pile.notes.sorted()[size / 2]

  sounds = pile.notes.map(note => pile.notes.map(other => hear(note, other, tolerance)))
  expect sounds.count(row => row == sounds[pile.middle]) == 1
  expect tolerance == 0 or sounds[pile.middle].count(sound => sound is :too_close) >= 2
}

test "every size can be dealt, for sharp ears and dull ones" {
  size = 2 * each(1..=12) + 1
  expect deal(size, each(0, 1, 2, 3, 1000), 1).notes.size == size
}

test "a seed repeats its pile, and the middle melon can be anywhere" {
  expect deal(7, 3, 5).notes == deal(7, 3, 5).notes
  var middles = Set<Melon>()
  for seed in 0..100 { middles.add(deal(7, 3, u64(seed)).middle) }
  expect middles.size == 7
}

// Players pass seeds around, so these may never change.
test "a seed deals the pile that it always has" {
  expect deal(3, 3, 1).notes == [112, 115, 110]
  expect deal(5, 0, 7).notes == [104, 104, 105, 106, 106]
  expect deal(7, 3, 7).notes == [136, 127, 139, 142, 142, 140, 122]
  expect deal(9, 1000, 0).notes == [10918, 11908, 7552, 9670, 11808, 13611, 9708, 10475, 12636]
  expect deal(25, 1, 18446744073709551615).notes == [
    148, 151, 160, 164, 167, 137, 174, 167, 174, 147, 163, 171, 158,
    161, 154, 154, 145, 140, 167, 142, 164, 162, 167, 137, 140,
  ]
}
