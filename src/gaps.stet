// The tightest bounds on the differences between unknown whole numbers, kept up to date as bounds
// are added. This is a table of longest paths, in which each added bound is an edge.
part proofs/gaps

pub type Gaps { pub readonly size: Size, rows: List<List<Int?>> }
  claim @rows.size == @size and every row in @rows { row.size == @size }
  claim is_closed(@rows)

spec fn cell(rows: [List<Int?>], a: Int, b: Int) -> Int? {
  if 0 <= a < rows.size and 0 <= b < rows[a].size { rows[a][b] } else { none }
}

// No two bounds add up to a better one than the table has.
spec fn is_closed(rows: [List<Int?>]) -> Bool {
  (every a in 0..rows.size { cell(rows, a, a) == 0 }) and every a in 0..rows.size {
    every b in 0..rows.size {
      every c in 0..rows.size {
        if cell(rows, a, b) is some(first) and cell(rows, b, c) is some(second) {
          cell(rows, a, c) is some(whole) and whole >= first + second
        }
      }
    }
  }
}

// Whole numbers of any size. In a claim, `every notes: [Int]` covers only those that fit in 64
// bits, and the notes that the lemmas build to go against a chart may not. A claim about every
// UnboundedNotes covers both kinds.
pub spec data UnboundedNotes { notes: List<Int> }

pub spec fn Gaps.bound(self, a: Int, b: Int) -> Int? { cell(@rows, a, b) }

// Whether these notes are within every bound.
pub spec fn Gaps.allows(self, notes: [Int]) -> Bool {
  notes.size == @size and every a in 0..@size {
    every b in 0..@size {
      if @bound(a, b) is some(gap) { notes[a] - notes[b] >= gap }
    }
  }
}

pub fn Gaps.new(size: Size) -> Gaps {
  claim result.size == size
  claim every notes: [Int] { result.allows(notes) == (notes.size == size) }

  rows = List.filled_by(size, a => List.filled_by(size, b => if a == b { some(0) } else { none }))
  Gaps { size, rows }
}

// The least that note a minus note b can be, or none if nothing limits it.
pub fn Gaps.least(self, a: Int, b: Int) -> Int? {
  require 0 <= a < @size, 0 <= b < @size
  claim result == @bound(a, b)

  @rows[a][b]
}

// The better of a known bound and the one from a path that takes a new step.
fn better(known: Int?, before: Int?, step: Int, after: Int?) -> Int? {
  (some(first), some(last)) = (before, after) else return known
  through = first + step + last
  max(known else through, through)
}

// Adds the bound that note `high` minus note `low` is at least `gap`, and all that follows from it.
pub fn Gaps.add(edit self, high: Int, low: Int, gap: Int) {
  require 0 <= high < @size, 0 <= low < @size
  proved require any notes: [Int] { @allows(notes) and notes[high] - notes[low] >= gap }
  claim @size == old @size
  claim every unbounded: UnboundedNotes {
    @allows(unbounded.notes)
      == ((old self).allows(unbounded.notes)
        and unbounded.notes[high] - unbounded.notes[low] >= gap)
  }

  @rows = List.filled_by(@size, a => List.filled_by(@size, b => {
    better(@rows[a][b], @rows[a][high], gap, @rows[low][b])
  }))
}

// Lowers one note to `note`, and each of the others only as far as the bounds then demand.
pub fn Gaps.lowered(self, notes: [Int], moved: Int, note: Int) -> List<Int> {
  require 0 <= moved < @size
  proved require @allows(notes) and note <= notes[moved]
  claim @allows(result) and result[moved] == note
  claim every other in 0..@size {
    if notes[other] > note and not (@bound(moved, other) is some(gap) and gap >= 0) {
      result[other] > note
    }
  }

  List.filled_by(@size, other => {
    if @least(moved, other) is some(gap) { min(notes[other], note - gap) } else { notes[other] }
  })
}

// Raises one note to `note`, and each of the others only as far as the bounds then demand.
pub fn Gaps.raised(self, notes: [Int], moved: Int, note: Int) -> List<Int> {
  require 0 <= moved < @size
  proved require @allows(notes) and note >= notes[moved]
  claim @allows(result) and result[moved] == note
  claim every other in 0..@size {
    if notes[other] < note and not (@bound(other, moved) is some(gap) and gap >= 0) {
      result[other] < note
    }
  }

  List.filled_by(@size, other => {
    if @least(other, moved) is some(gap) { max(notes[other], note + gap) } else { notes[other] }
  })
}

test "bounds add up along a path, in whatever order they come" {
  var gaps = Gaps(4)
  gaps.add(0, 1, 4)
  gaps.add(2, 3, 4)
  expect gaps.least(0, 3) is none

  gaps.add(1, 2, -3)
  expect gaps.least(0, 3) == 5
  expect gaps.least(3, 0) is none

  gaps.add(0, 3, 2)  // This is weaker than what's known.
  expect gaps.least(0, 3) == 5
}
