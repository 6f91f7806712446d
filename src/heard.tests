// A plain model of what follows from some thumps, for piles that are too large to list. It shares
// no code with the chart, and works everything out afresh.
import ./chart { Thump }
import ./ear { Sound }
import ./model { SmallGame, fitting_piles }

pub data Heard { size: Int, tolerance: Int, thumps: List<Thump>, least: List<List<Int?>> }

pub fn Heard.new(size: Int, tolerance: Int, thumps: [Thump]) -> Heard {
  var least = List.filled(size, List<Int?>.filled(size, none))
  for melon in 0..size { least[melon][melon] = 0 }
  for thump in thumps {
    (a, b) = (thump.first, thump.second)
    match thump.sound {
      :higher => least[a][b] = tolerance + 1
      :lower => least[b][a] = tolerance + 1
      :too_close => if a != b {
        least[a][b] = -tolerance
        least[b][a] = -tolerance
      }
    }
  }

  // This is the Floyd-Warshall algorithm.
  for via in 0..size {
    for a in 0..size {
      first = least[a][via] else continue
      for b in 0..size {
        both = first + (least[via][b] else continue)
        least[a][b] = max(least[a][b] else both, both)
      }
    }
  }

  Heard { size, tolerance, thumps, least }
}

// Whether it follows that a's note minus b's is at least `gap`.
pub fn Heard.shows(self, a: Int, b: Int, gap: Int) -> Bool {
  @least[a][b] is some(least) and least >= gap
}

pub fn Heard.sound(self, a: Int, b: Int) -> Sound? {
  if @shows(a, b, @tolerance + 1) { return :higher }
  if @shows(b, a, @tolerance + 1) { return :lower }
  if @shows(a, b, -@tolerance) and @shows(b, a, -@tolerance) { :too_close } else { none }
}

pub fn Heard.melons(self) -> List<Int> { List.filled_by(@size, melon => melon) }

// Whether some melon could yet be heard as too close to one of these two, and not to the other.
pub fn Heard.could_differ_from_just_one(self, a: Int, b: Int) -> Bool {
  for third in @melons() {
    for (alike, unlike) in [(a, b), (b, a)] {
      if @sound(alike, third) is some(:higher | :lower) { continue }
      close_call = Thump { first: alike, second: third, sound: :too_close }
      if Heard(@size, @tolerance, @thumps + [close_call]).sound(unlike, third) != :too_close {
        return true
      }
    }
  }

  false
}

pub fn Heard.count_higher(self, melon: Int) -> Int {
  @melons().count(other => @shows(other, melon, 1))
}

pub fn Heard.count_lower(self, melon: Int) -> Int {
  @melons().count(other => @shows(melon, other, 1))
}

pub fn Heard.rules_out(self, melon: Int) -> Bool {
  2 * max(@count_higher(melon), @count_lower(melon)) > @size
}

// Counting the melon itself, most are no lower than it, and most are no higher.
pub fn Heard.forces(self, melon: Int) -> Bool {
  2 * @melons().count(other => @shows(other, melon, 0)) > @size
    and 2 * @melons().count(other => @shows(melon, other, 0)) > @size
}

// From the newest thump to the oldest, drops each if something still follows without it and those
// already dropped.
pub fn Heard.thinned(self, follows: fn(Heard) -> Bool) -> Heard {
  var kept = List<Thump>()
  for at, thump in reverse @thumps {
    if not follows(Heard(@size, @tolerance, @thumps[..at] + kept)) { kept.insert(0, thump) }
  }

  Heard(@size, @tolerance, kept)
}

test "it shows just the gaps that every pile that fits has" (game: SmallGame<4, 6>) {
  chart = game.chart()
  heard = Heard(4, game.tolerance, chart.thumps)
  piles = fitting_piles(4, game.tolerance, chart.thumps)
  for a in 0..4 {
    for b in 0..4 {
      least = piles.map(pile => pile[a] - pile[b]).min() else panic("no pile fits")
      for gap in -game.tolerance..=3 * (game.tolerance + 1) {
        expect heard.shows(a, b, gap) == (least >= gap)
      }
    }
  }
}
