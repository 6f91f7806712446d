// A slow, plain model for the tests: list every small pile, and keep those that sound the same.
import ./chart { Chart, Thump }
import ./ear { Sound, Tolerance }

pub type SharpEar = Int where 0 <= it <= 2

// Generated numbers are kept small, so that notes are often close and pairs often share a melon.
pub type UpTo<most> = Int where 0 <= it <= most
pub type OneOf<size> = Int where 0 <= it < size

// Some thumps on a pile of this size, whose notes go from 0 to `top_note`.
pub data SmallGame<size, top_note> {
  notes: [UpTo<top_note>; size],
  tolerance: SharpEar,
  pairs: List<(OneOf<size>, OneOf<size>)>,
}

pub fn SmallGame.chart(self) -> Chart {
  chart_after(@notes.map(note => Int(note)), @tolerance, @pairs.map(((a, b)) => (Int(a), Int(b))))
}

pub fn model_sound(first: Int, second: Int, tolerance: Int) -> Sound {
  if first - second > tolerance { return :higher }
  if second - first > tolerance { return :lower }
  :too_close
}

// What an odd list of notes has to be refused with, or none if it has to be accepted.
pub fn model_refusal(notes: [Int], tolerance: Int) -> Text? {
  middle_note = notes.sorted()[notes.size / 2]
  middle_sounds = notes.map(other => model_sound(middle_note, other, tolerance))
  var middles = List<Char>(), doubles = List<Char>()
  for melon, note in notes {
    letter = Char(u8(melon) + 'A')
    if note == middle_note {
      middles.push(letter)
    } else if notes.map(other => model_sound(note, other, tolerance)) == middle_sounds {
      doubles.push(letter)
    }
  }

  if middles is [first, second, ..] {
    return "{first} and {second} share the middle note, so no tolerance can tell them apart"
  }

  double = try doubles.first()
  "the middle melon, {middles[0]}, can't be told from {double} at a tolerance of {tolerance}"
}

// The chart after thumping these pairs of a pile with these notes.
pub fn chart_after(notes: [Int], tolerance: Tolerance, pairs: [(Int, Int)]) -> Chart {
  var chart = Chart(notes.size, tolerance)
  for (first, second) in pairs {
    chart.record(Thump {
      first,
      second,
      sound: model_sound(notes[first], notes[second], tolerance),
    })
  }

  chart
}

// Every pile that fits the thumps and has its first note at 0, out to a distance at which each
// melon can be clearly higher than the one before it. Wider gaps wouldn't sound any different.
pub fn fitting_piles(size: Int, tolerance: Int, thumps: [Thump]) -> List<List<Int>> {
  reach = (size - 1) * (tolerance + 1)
  var piles: List<List<Int>> = [[0]]
  for melon in 1..size {
    latest = thumps.filter(thump => max(thump.first, thump.second) == melon)
    var longer = List<List<Int>>()
    for start in piles {
      for note in -reach..=reach {
        notes = start + [note]
        if latest.all(t => model_sound(notes[t.first], notes[t.second], tolerance) == t.sound) {
          longer.push(notes)
        }
      }
    }

    piles = longer
  }

  piles
}
