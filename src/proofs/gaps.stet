// Notes that go as far as the bounds allow, for proofs that the chart misses nothing. `lowered` and
// `raised` do much the same for a lucky pick, but they're code, and may overflow. These never run,
// so a lemma can use them on notes of any size.
part of gaps

// How far the notes get from 0.
spec fn reach(notes: [Int]) -> Int {
  claim every note in notes { -result <= note <= result }

  last = notes.last() else return 0
  max(reach(notes[..notes.size - 1]), max(last, -last))
}

// These notes with one of them down at `note`, and the others only as far down as the bounds
// demand.
pub spec fn Gaps.moved_down(self, notes: [Int], moved: Int, note: Int) -> [Int] {
  require 0 <= moved < @size, @allows(notes), note <= notes[moved]
  claim @allows(result)

  range_list(0, @size).map(other => {
    if @bound(moved, other) is some(least) { min(notes[other], note - least) } else { notes[other] }
  })
}

// These notes with one of them so low that it leads no other by `gap`, unless a bound says so.
pub spec fn Gaps.lowest(self, notes: [Int], moved: Int, gap: Int) -> [Int] {
  require 0 <= moved < @size, @allows(notes)
  claim @allows(result)
  claim every other in 0..@size {
    (@bound(moved, other) is some(least) and least >= gap) or result[moved] - result[other] < gap
  }

  @moved_down(notes, moved, -reach(notes) + min(gap - 1, 0))
}

// These notes with one of them so high that no other leads it by `gap`, unless a bound says so.
pub spec fn Gaps.highest(self, notes: [Int], moved: Int, gap: Int) -> [Int] {
  require 0 <= moved < @size, @allows(notes)
  claim @allows(result)
  claim every other in 0..@size {
    (@bound(other, moved) is some(least) and least >= gap) or result[other] - result[moved] < gap
  }

  note = reach(notes) - min(gap - 1, 0)
  range_list(0, @size).map(other => {
    if @bound(other, moved) is some(least) { max(notes[other], note + least) } else { notes[other] }
  })
}
