// The recorded thumps, and all that follows from them. A chart never holds the real notes.
part proofs/chart

import ./ear { Sound, Tolerance, sound_of }
import ./gaps { UnboundedNotes, Gaps }
import ./pile { Melon, all_melons, can_tell_apart, is_middle, notes_above, notes_below }

pub data Thump { first: Melon, second: Melon, sound: Sound }

pub type Chart {
  pub readonly size: Size,
  pub readonly tolerance: Tolerance,
  pub readonly thumps: List<Thump>,
  gaps: Gaps,
}
  claim @gaps.size == @size
  // The bounds say exactly what the thumps say, no more and no less.
  claim every unbounded: UnboundedNotes {
    @gaps.allows(unbounded.notes) == fits(unbounded.notes, @size, @tolerance, @thumps)
  }
  // The thumps never contradict each other, so any of them make a chart too.
  claim any notes: [Int] { fits(notes, @size, @tolerance, @thumps) }

// How one melon's note stands to another's. With whole numbers and a sharp ear, a chain of thumps
// can show that a note is no lower than another while leaving room for a tie.
pub type Rank = above | below | level | at_least | at_most | unknown

// Whether a melon is the middle one, as far as the thumps say.
pub type Standing = middle | possible | too_low | too_high

pub spec fn would_hear(notes: [Int], tolerance: Int, thump: Thump) -> Bool {
  0 <= thump.first < notes.size
    and 0 <= thump.second < notes.size
    and sound_of(notes[thump.first], notes[thump.second], tolerance) == thump.sound
}

// A pile with these notes would have sounded the same at every thump.
pub spec fn fits(notes: [Int], size: Int, tolerance: Int, thumps: [Thump]) -> Bool {
  notes.size == size and every thump in thumps { would_hear(notes, tolerance, thump) }
}

pub spec fn Chart.is_fit_by(self, notes: [Int]) -> Bool { fits(notes, @size, @tolerance, @thumps) }

// Each pair has been thumped, in one order or the other.
pub spec fn Chart.has_every_pair(self) -> Bool {
  every a in 0..@size {
    every b in 0..a {
      any thump in @thumps { is_pair(thump, a, b) }
    }
  }
}

spec fn is_pair(thump: Thump, a: Int, b: Int) -> Bool {
  (thump.first == a and thump.second == b) or (thump.first == b and thump.second == a)
}

// In some pile that fits the thumps, a melon sounds different beside `a` than beside `b`.
pub spec fn Chart.could_tell_apart(self, a: Int, b: Int) -> Bool {
  any unbounded: UnboundedNotes {
    @is_fit_by(unbounded.notes) and can_tell_apart(unbounded.notes, @tolerance, a, b)
  }
}

pub spec fn is_ranked(first: Int, second: Int, rank: Rank) -> Bool {
  match rank {
    :above => first > second
    :below => first < second
    :level => first == second
    :at_least => first >= second
    :at_most => first <= second
    :unknown => true
  }
}

pub fn Chart.new(size: Size, tolerance: Tolerance) -> Chart {
  claim result.size == size and result.tolerance == tolerance and result.thumps.is_empty()

  prove fits(range_list(0, size), size, tolerance, [])
  Chart { size, tolerance, thumps: [], gaps: Gaps(size) }
}

pub fn Chart.melons(self) -> List<Melon> { all_melons(@size) }

pub fn Thump.is_of(self, a: Melon, b: Melon) -> Bool {
  (@first, @second) == (a, b) or (@first, @second) == (b, a)
}

pub fn Chart.has_thumped(self, a: Melon, b: Melon) -> Bool {
  claim result == any thump in @thumps { is_pair(thump, a, b) }

  @thumps.any(thump => thump.is_of(a, b))
}

pub fn Chart.record(edit self, thump: Thump) {
  require 0 <= thump.first < @size, 0 <= thump.second < @size
  proved require any notes: [Int] { @is_fit_by(notes) and would_hear(notes, @tolerance, thump) }
  claim @thumps == old @thumps + [thump]
  claim @size == old @size and @tolerance == old @tolerance

  match thump.sound {
    :higher => @gaps.add(thump.first, thump.second, @tolerance + 1)
    :lower => @gaps.add(thump.second, thump.first, @tolerance + 1)
    :too_close => {
      @gaps.add(thump.first, thump.second, -@tolerance)
      @gaps.add(thump.second, thump.first, -@tolerance)
    }
  }

  @thumps.push(thump)
}

// The chart as it would be if this thump had never been made.
pub fn Chart.without(self, left_out: Thump) -> Chart {
  claim result.size == @size and result.tolerance == @tolerance
  claim result.thumps == @thumps.filter(thump => thump != left_out)

  var chart = Chart(@size, @tolerance)
  for thump in @thumps {
    invariant every notes: [Int] {
      if @is_fit_by(notes) { chart.is_fit_by(notes) }
    }

    if thump != left_out { chart.record(thump) }
  }

  chart
}

// Whether the thumps show that a's note minus b's is at least `gap`.
pub fn Chart.leads_by(self, a: Melon, b: Melon, gap: Int) -> Bool {
  @gaps.least(a, b) is some(least) and least >= gap
}

pub fn Chart.rank(self, a: Melon, b: Melon) -> Rank {
  require 0 <= a < @size, 0 <= b < @size
  claim every notes: [Int] {
    if @is_fit_by(notes) { is_ranked(notes[a], notes[b], result) }
  }

  if @leads_by(a, b, 1) { return :above }
  if @leads_by(b, a, 1) { return :below }
  match (@leads_by(a, b, 0), @leads_by(b, a, 0)) {
    (true, true) => :level
    (true, false) => :at_least
    (false, true) => :at_most
    (false, false) => :unknown
  }
}

// What a thump of these two would have to sound like, or none if that's still open.
pub fn Chart.known_sound(self, a: Melon, b: Melon) -> Sound? {
  require 0 <= a < @size, 0 <= b < @size
  claim if result is some(sound) {
    every unbounded: UnboundedNotes {
      if @is_fit_by(unbounded.notes) {
        sound_of(unbounded.notes[a], unbounded.notes[b], @tolerance) == sound
      }
    }
  }

  if @leads_by(a, b, @tolerance + 1) { return :higher }
  if @leads_by(b, a, @tolerance + 1) { return :lower }
  if @leads_by(a, b, -@tolerance) and @leads_by(b, a, -@tolerance) { return :too_close }
  none
}

// Whether the thumps show how every melon sounds beside this one.
pub fn Chart.knows_every_sound(self, melon: Melon) -> Bool {
  @melons().all(other => @known_sound(melon, other) is not none)
}

// Whether a's note could be above b's, for all that the thumps say.
pub fn Chart.may_be_above(self, a: Melon, b: Melon) -> Bool { not @leads_by(b, a, 0) }

// Whether this melon has the middle note in every pile that fits the thumps.
pub fn Chart.forces_middle(self, melon: Melon) -> Bool {
  require 0 <= melon < @size
  claim if result {
    every notes: [Int] {
      if @is_fit_by(notes) { is_middle(notes, melon) }
    }
  }

  @melons().count(other => @may_be_above(other, melon)) <= @size / 2
    and @melons().count(other => @may_be_above(melon, other)) <= @size / 2
}

// How many melons are known to be higher than this one.
pub fn Chart.count_above(self, melon: Melon) -> Int {
  require 0 <= melon < @size
  claim every notes: [Int] {
    if @is_fit_by(notes) { result <= notes_above(notes, melon) }
  }

  @melons().count(other => @leads_by(other, melon, 1))
}

// How many melons are known to be lower than this one.
pub fn Chart.count_below(self, melon: Melon) -> Int {
  require 0 <= melon < @size
  claim every notes: [Int] {
    if @is_fit_by(notes) { result <= notes_below(notes, melon) }
  }

  @melons().count(other => @leads_by(melon, other, 1))
}

pub fn Chart.standing(self, melon: Melon) -> Standing {
  require 0 <= melon < @size
  claim if result is :middle {
    every notes: [Int] {
      if @is_fit_by(notes) { is_middle(notes, melon) }
    }
  }

  // The middle melon is never crossed off.
  claim if result is :too_low | :too_high {
    every notes: [Int] {
      if @is_fit_by(notes) { not is_middle(notes, melon) }
    }
  }

  // A melon is crossed off on the right side.
  claim every notes: [Int] {
    if @is_fit_by(notes) and result is :too_low { notes_above(notes, melon) > @size / 2 }
  }

  claim every notes: [Int] {
    if @is_fit_by(notes) and result is :too_high { notes_below(notes, melon) > @size / 2 }
  }

  if @count_above(melon) > @size / 2 { return :too_low }
  if @count_below(melon) > @size / 2 { return :too_high }
  if @forces_middle(melon) { :middle } else { :possible }
}

// Given notes that fit the thumps, returns others that fit too, and in which this melon isn't the
// middle. It moves the melon just past all those that it may pass, on a side that has too many.
pub fn Chart.counterexample(self, notes: [Int], melon: Melon) -> List<Int> {
  require 0 <= melon < @size
  proved require @is_fit_by(notes) and not @forces_middle(melon)
  claim @is_fit_by(result) and not is_middle(result, melon)

  if @melons().count(other => @may_be_above(other, melon)) > @size / 2 {
    @sunk(notes, melon)
  } else {
    @lifted(notes, melon)
  }
}

fn Chart.sunk(self, notes: [Int], melon: Melon) -> List<Int> {
  require 0 <= melon < @size
  proved require @is_fit_by(notes)
  claim @is_fit_by(result)
  claim every other in 0..@size {
    if @may_be_above(other, melon) { result[other] > result[melon] }
  }

  var note = notes[melon]
  for other in 0..@size {
    invariant every seen in 0..other {
      if @may_be_above(seen, melon) { notes[seen] > note }
    }

    if @may_be_above(other, melon) { note = min(note, notes[other] - 1) }
  }

  @gaps.lowered(notes, melon, note)
}

fn Chart.lifted(self, notes: [Int], melon: Melon) -> List<Int> {
  require 0 <= melon < @size
  proved require @is_fit_by(notes)
  claim @is_fit_by(result)
  claim every other in 0..@size {
    if @may_be_above(melon, other) { result[other] < result[melon] }
  }

  var note = notes[melon]
  for other in 0..@size {
    invariant every seen in 0..other {
      if @may_be_above(melon, seen) { notes[seen] < note }
    }

    if @may_be_above(melon, other) { note = max(note, notes[other] + 1) }
  }

  @gaps.raised(notes, melon, note)
}
