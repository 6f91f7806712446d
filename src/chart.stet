// The recorded thumps, and all that follows from them. A chart never holds the real notes.
import ./ear { Sound, Tolerance, sound_of }
import ./gaps { Gaps }
import ./pile { Melon, all_melons }

pub data Thump { first: Melon, second: Melon, sound: Sound }

pub type Chart {
  pub readonly size: Size,
  pub readonly tolerance: Tolerance,
  pub readonly thumps: List<Thump>,
  gaps: Gaps,
}
  claim @gaps.size == @size
  // The bounds say exactly what the thumps say, no more and no less.
  claim every notes: [Int] {
    @gaps.allows(notes) == fits(notes, @size, @tolerance, @thumps)
  }

// How one melon's note stands to another's. With whole numbers and a sharp ear, a chain of thumps
// can show that a note is no lower than another while leaving room for a tie.
pub type Rank = above | below | level | at_least | at_most | unknown

pub spec fn would_hear(notes: [Int], tolerance: Int, thump: Thump) -> Bool {
  0 <= thump.first < notes.size
    and 0 <= thump.second < notes.size
    and sound_of(notes[thump.first], notes[thump.second], tolerance) == thump.sound
}

// A pile with these notes would have sounded the same at every thump.
pub spec fn fits(notes: [Int], size: Int, tolerance: Int, thumps: [Thump]) -> Bool {
  notes.size == size and every thump in thumps { would_hear(notes, tolerance, thump) }
}

pub spec fn Chart.is_fit_by(self, notes: [Int]) -> Bool { fits(notes, @size, @tolerance, @thumps) }

pub spec fn is_ranked(first: Int, second: Int, rank: Rank) -> Bool {
  match rank {
    :above => first > second
    :below => first < second
    :level => first == second
    :at_least => first >= second
    :at_most => first <= second
    :unknown => true
  }
}

pub fn Chart.new(size: Size, tolerance: Tolerance) -> Chart {
  claim result.size == size and result.tolerance == tolerance and result.thumps.is_empty()

  Chart { size, tolerance, thumps: [], gaps: Gaps(size) }
}

pub fn Chart.melons(self) -> List<Melon> { all_melons(@size) }

pub fn Chart.record(edit self, thump: Thump) {
  require 0 <= thump.first < @size, 0 <= thump.second < @size
  proved require any notes: [Int] { @is_fit_by(notes) and would_hear(notes, @tolerance, thump) }
  claim @thumps == old @thumps + [thump]
  claim @size == old @size and @tolerance == old @tolerance

  match thump.sound {
    :higher => @gaps.add(thump.first, thump.second, @tolerance + 1)
    :lower => @gaps.add(thump.second, thump.first, @tolerance + 1)
    :too_close => {
      @gaps.add(thump.first, thump.second, -@tolerance)
      @gaps.add(thump.second, thump.first, -@tolerance)
    }
  }

  @thumps.push(thump)
}

// Whether the thumps show that a's note minus b's is at least `gap`.
fn Chart.leads_by(self, a: Melon, b: Melon, gap: Int) -> Bool {
  @gaps.least(a, b) is some(least) and least >= gap
}

pub fn Chart.rank(self, a: Melon, b: Melon) -> Rank {
  require 0 <= a < @size, 0 <= b < @size
  claim every notes: [Int] {
    if @is_fit_by(notes) { is_ranked(notes[a], notes[b], result) }
  }

  if @leads_by(a, b, 1) { return :above }
  if @leads_by(b, a, 1) { return :below }
  match (@leads_by(a, b, 0), @leads_by(b, a, 0)) {
    (true, true) => :level
    (true, false) => :at_least
    (false, true) => :at_most
    (false, false) => :unknown
  }
}

// What a thump of these two would have to sound like, or none if that's still open.
pub fn Chart.known_sound(self, a: Melon, b: Melon) -> Sound? {
  require 0 <= a < @size, 0 <= b < @size
  claim if result is some(sound) {
    every notes: [Int] {
      if @is_fit_by(notes) { sound_of(notes[a], notes[b], @tolerance) == sound }
    }
  }

  if @leads_by(a, b, @tolerance + 1) { return :higher }
  if @leads_by(b, a, @tolerance + 1) { return :lower }
  if @leads_by(a, b, -@tolerance) and @leads_by(b, a, -@tolerance) { return :too_close }
  none
}
