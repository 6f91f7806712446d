// A pile that's set by hand, from a list of notes such as "112,115,110".
import ./ear { Tolerance }
import ./names { name }
import ./pile { Flaw, Pile, is_fair }

const max_note = 1_000_000

// A note's position counts from 1.
pub type BadList = bad_note(position: Int) | bad_pile(Flaw)

pub BadList is Shown {
  fn text(self) -> Text {
    match self {
      :bad_note(position) =>
        "note {position} must be a whole number from 0 to {max_note}, in digits alone"
      :bad_pile(:bad_count(count)) => "must be an odd number of notes from 3 to 25, not {count}"
      :bad_pile(:shared_middle(first, second)) => "{name(first)} and {name(second)} share the middle note, so no tolerance can tell them apart"
      :bad_pile(:unclear_middle(middle, double, tolerance)) => "the middle melon, {name(middle)}, can't be told from {name(double)} at a tolerance of {tolerance}"
    }
  }
}

// Between its commas, the list has just these notes, in this order and in digits alone.
pub spec fn spells(list: Str, notes: [Int]) -> Bool {
  words = list.split(',').list()
  words.size == notes.size and every at in 0..notes.size {
    words[at].parse_digits(10) == notes[at] and 0 <= notes[at] <= 1_000_000
  }
}

fn parse_notes(list: Str) -> List<Int> {
  claim if succeeds { spells(list, result) }
  claim every given: [Int] {
    if spells(list, given) { succeeds and result == given }
  }

  var notes = List<Int>()
  for at, word in list.split(',').list() {
    note = word.parse_digits_max(10, max_note) else fail BadList.bad_note(at + 1)
    notes.push(note)
  }

  notes
}

// Takes the notes as they stand. Like any pile, they need a middle melon that can be told from each
// of the others, but they needn't have one that sounds like it.
pub fn pile_from(list: Str, tolerance: Tolerance) -> Pile {
  claim if succeeds { spells(list, result.notes) and result.tolerance == tolerance }

  // No list is refused without cause.
  claim every given: [Int] {
    if spells(list, given) and 3 <= given.size <= 25 and given.size % 2 == 1 {
      succeeds == is_fair(given, tolerance)
    }
  }

  // What's said to be wrong with a pile is true of the notes that were given.
  claim every given: [Int] {
    if spells(list, given) and fails { fails :bad_pile(flaw) and flaw.is_true_of(given, tolerance) }
  }

  notes = parse_notes(list)
  Pile(notes, tolerance) catch flaw { fail BadList.bad_pile(flaw) }
}
