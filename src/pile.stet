// A pile of melons, and how one is dealt.
import random
import ./ear { Tolerance, hear, sound_of }

// A melon's position in the pile.
pub type Melon = Int
pub type Pair = (Melon, Melon)

// Only an odd pile has a middle, and each melon needs a letter for its name.
pub type PileSize = Int where 3 <= it <= 25 and it % 2 == 1, "must be an odd number from 3 to 25"

pub type Pile {
  pub readonly notes: List<Int>,
  pub readonly tolerance: Tolerance,
  pub readonly middle: Melon,
}
  claim 3 <= @notes.size <= 25 and @notes.size % 2 == 1 and 0 <= @middle < @notes.size
  claim is_middle(@notes, @middle)
  claim is_distinguishable(@notes, @tolerance, @middle)

pub spec fn notes_above(notes: [Int], melon: Int) -> Int {
  require 0 <= melon < notes.size

  range_list(0, notes.size).count(other => notes[other] > notes[melon])
}

pub spec fn notes_below(notes: [Int], melon: Int) -> Int {
  require 0 <= melon < notes.size

  range_list(0, notes.size).count(other => notes[other] < notes[melon])
}

// Neither the higher notes nor the lower ones are a majority.
pub spec fn is_middle(notes: [Int], melon: Int) -> Bool {
  0 <= melon < notes.size
    and notes_above(notes, melon) <= notes.size / 2
    and notes_below(notes, melon) <= notes.size / 2
}

// Some melon, which may be one of the two, sounds different beside `a` than beside `b`.
pub spec fn can_tell_apart(notes: [Int], tolerance: Int, a: Int, b: Int) -> Bool {
  0 <= a < notes.size and 0 <= b < notes.size and any third in 0..notes.size {
    sound_of(notes[a], notes[third], tolerance) != sound_of(notes[b], notes[third], tolerance)
  }
}

pub spec fn is_distinguishable(notes: [Int], tolerance: Int, melon: Int) -> Bool {
  every other in 0..notes.size {
    other == melon or can_tell_apart(notes, tolerance, melon, other)
  }
}

// These notes have a middle melon that can be told from each of the others.
pub spec fn is_fair(notes: [Int], tolerance: Int) -> Bool {
  any melon in 0..notes.size {
    is_middle(notes, melon) and is_distinguishable(notes, tolerance, melon)
  }
}

proof fn middles_share_a_note(notes: [Int], a: Int, b: Int) {
  require notes.size % 2 == 1, is_middle(notes, a), is_middle(notes, b)
  claim notes[a] == notes[b]

  melons = range_list(0, notes.size)
  low = min(notes[a], notes[b])
  high = max(notes[a], notes[b])
  prove if low < high {
    melons.count(other => notes[other] > low) + melons.count(other => notes[other] < high)
      >= notes.size
  }
}

// A pile has just one right answer.
pub proof fn has_one_middle(pile: Pile, melon: Int) {
  require is_middle(pile.notes, melon)
  claim melon == pile.middle

  middles_share_a_note(pile.notes, melon, pile.middle)
}

// Any notes that sound like a pile's, pair for pair, have the same middle melon.
pub proof fn sounding_the_same_keeps_the_middle(pile: Pile, notes: [Int]) {
  require notes.size == pile.notes.size
  require every a in 0..notes.size {
    every b in 0..notes.size {
      sound_of(notes[a], notes[b], pile.tolerance)
        == sound_of(pile.notes[a], pile.notes[b], pile.tolerance)
    }
  }

  claim is_middle(notes, pile.middle)

  prove every other in 0..notes.size {
    (notes[other] > notes[pile.middle]) == (pile.notes[other] > pile.notes[pile.middle])
      and (notes[other] < notes[pile.middle]) == (pile.notes[other] < pile.notes[pile.middle])
  }
}

pub fn all_melons(size: Size) -> List<Melon> {
  claim result == range_list(0, size)

  List.filled_by(size, melon => melon)
}

fn has_middle_note(notes: [Int], melon: Melon) -> Bool {
  require 0 <= melon < notes.size
  claim result == is_middle(notes, melon)

  melons = all_melons(notes.size)
  higher = melons.count(other => notes[other] > notes[melon])
  lower = melons.count(other => notes[other] < notes[melon])
  max(higher, lower) <= notes.size / 2
}

fn sounds_differ(notes: [Int], tolerance: Tolerance, a: Melon, b: Melon) -> Bool {
  require 0 <= a < notes.size, 0 <= b < notes.size
  claim result == can_tell_apart(notes, tolerance, a, b)

  notes.any(third => hear(notes[a], third, tolerance) != hear(notes[b], third, tolerance))
}

// Why some notes can't be a pile. A melon's *twin* has the same note. Its *double* has another
// note, and yet can't be told from it at this tolerance.
pub type Flaw =
  | bad_count(Int)
  | shared_middle(middle: Melon, twin: Melon)
  | unclear_middle(middle: Melon, double: Melon, tolerance: Tolerance)

// The notes really have this flaw, and it names the first melons that it could.
pub spec fn Flaw.is_true_of(self, notes: [Int], tolerance: Int) -> Bool {
  match self {
    :bad_count(count) => count == notes.size and not (3 <= count <= 25 and count % 2 == 1)
    :shared_middle(first, second) => is_middle(notes, first)
      and first < second < notes.size
      and notes[first] == notes[second]
      and every earlier in 0..second { earlier == first or notes[earlier] != notes[first] }
    :unclear_middle(middle, double, named_tolerance) => is_middle(notes, middle)
      and 0 <= double < notes.size
      and double != middle
      and named_tolerance == tolerance
      and not can_tell_apart(notes, tolerance, middle, double)
      and (every other in 0..notes.size { other == middle or notes[other] != notes[middle] })
      and every earlier in 0..double {
        earlier == middle or can_tell_apart(notes, tolerance, middle, earlier)
      }
  }
}

// Fails with a Flaw unless there's an odd number of notes, from 3 to 25, and their middle melon can
// be told from each of the others.
pub fn Pile.new(take notes: List<Int>, tolerance: Tolerance) -> Pile {
  claim if succeeds { result.notes == old notes and result.tolerance == tolerance }
  claim succeeds == (PileSize.of(old notes.size) is not none and is_fair(old notes, tolerance))
  claim if fails flaw { flaw.is_true_of(old notes, tolerance) }

  // Nobody is told to give up on tolerances if one would do, or sent to try others if none would.
  claim if fails :shared_middle(first, second) {
    every other: Tolerance { not can_tell_apart(old notes, other, first, second) }
  }

  claim if fails :unclear_middle(_, _, _) { is_fair(old notes, 0) }

  melons = all_melons(PileSize.of(notes.size) else fail Flaw.bad_count(notes.size))
  middle = melons.find_where(melon => has_middle_note(notes, melon))
    else panic("some melon has to have the middle note")
  prove every melon in 0..notes.size {
    if is_middle(notes, melon) { notes[melon] == notes[middle] }
  } by {
    middles_share_a_note(notes, melon, middle)
  }

  if melons.find_where(other => other != middle and notes[other] == notes[middle]) is some(twin) {
    fail Flaw.shared_middle(middle, twin)
  }

  first_double = melons.find_where(
    other => other != middle and not sounds_differ(notes, tolerance, middle, other)
  )
  if first_double is some(double) { fail Flaw.unclear_middle(middle, double, tolerance) }

  Pile { notes, tolerance, middle }
}

// Without a melon that sounds like the middle one, the game would be plain sorting. A perfect ear
// is never fooled, so it gets plain sorting.
fn Pile.is_worth_playing(self) -> Bool {
  middle_note = @notes[@middle]
  alike = @notes.count(note => hear(note, middle_note, @tolerance) is :too_close)
  @tolerance == 0 or alike > 1
}

// Draws piles until one is fair and worth playing. The same arguments always give the same pile.
pub fn deal(size: PileSize, tolerance: Tolerance, seed: u64) -> Pile {
  claim result.notes.size == size and result.tolerance == tolerance

  // At this spread, a melon sounds like two or three others.
  spread = size * (tolerance + 1) * 3 / 4
  lowest = 100 + spread
  var rng = random.new(seed)
  loop {
    var notes = List<Int>()
    for _ in 0..size { notes.push(rng.between(lowest, lowest + spread)) }
    pile = Pile(notes, tolerance) catch _ { continue }
    if pile.is_worth_playing() { return pile }
  }
}
