// Draws the chart as a grid, with a row and a column for each melon.
import ./chart { Chart, Rank, Standing, is_ranked }
import ./ear { Sound, sound_of }
import ./names { name }
import ./pile { Melon }

table Mark       | symbol: Str | meaning: Str {
  clearly_higher | ">>"        | "sounds higher"
  clearly_lower  | "<<"        | "sounds lower"
  higher         | ">"         | "is higher, but may sound alike"
  lower          | "<"         | "is lower, but may sound alike"
  alike_higher   | "~>"        | "sounds alike, but is higher"
  alike_lower    | "~<"        | "sounds alike, but is lower"
  alike_at_least | "~+"        | "sounds alike, and is at least as high"
  alike_at_most  | "~-"        | "sounds alike, and is no higher"
  at_least       | ">="        | "is at least as high"
  at_most        | "<="        | "is no higher"
  level          | "="         | "has the same note"
  alike          | "~"         | "sounds alike, and isn't ranked"
  unknown        | "."         | "isn't ranked"
}

table mark_for(rank: Rank, sound: Sound?) -> Mark {
  :above    | some(:higher)    => :clearly_higher
  :above    | some(:too_close) => :alike_higher
  :above    | _                => :higher
  :below    | some(:lower)     => :clearly_lower
  :below    | some(:too_close) => :alike_lower
  :below    | _                => :lower
  :at_least | some(:too_close) => :alike_at_least
  :at_least | _                => :at_least
  :at_most  | some(:too_close) => :alike_at_most
  :at_most  | _                => :at_most
  :level    | _                => :level
  :unknown  | some(:too_close) => :alike
  :unknown  | _                => :unknown
}

table standing_words(standing: Standing) -> Str {
  :middle   => "the middle!"
  :possible => ""
  :too_low  => "too low"
  :too_high => "too high"
}

// What a player takes a symbol to say, where `gap` is the row's note minus the column's.
spec fn symbol_is_true(symbol: Str, gap: Int, tolerance: Int) -> Bool {
  match symbol {
    ">>" => gap > tolerance
    "<<" => gap < -tolerance
    ">" => gap > 0
    "<" => gap < 0
    "~>" => 0 < gap <= tolerance
    "~<" => -tolerance <= gap < 0
    "~+" => 0 <= gap <= tolerance
    "~-" => -tolerance <= gap <= 0
    ">=" => gap >= 0
    "<=" => gap <= 0
    "=" => gap == 0
    "~" => -tolerance <= gap <= tolerance
    else => symbol == "."
  }
}

fn mark_at(chart: Chart, row: Melon, column: Melon) -> Mark? {
  require 0 <= row < chart.size, 0 <= column < chart.size
  claim (result is none) == (row == column)
  claim every notes: [Int] {
    if chart.is_fit_by(notes) and result is some(mark) {
      symbol_is_true(mark.symbol, notes[row] - notes[column], chart.tolerance)
    }
  }

  // The symbol leaves nothing out. Any gap that it allows has the chart's ranking, and its sound.
  claim every gap: Int {
    if result is some(mark) and symbol_is_true(mark.symbol, gap, chart.tolerance) {
      is_ranked(gap, 0, chart.rank(row, column))
        and if chart.known_sound(row, column) is some(sound) {
          sound_of(gap, 0, chart.tolerance) == sound
        }
    }
  }

  if row == column { return none }
  mark_for(chart.rank(row, column), chart.known_sound(row, column))
}

fn draw_row(chart: Chart, melon: Melon, marks: [Mark?]) -> Text {
  cells = marks.map(mark => (mark?.symbol else "\\").pad_end(3)).join("")
  below = "{chart.count_below(melon)}".pad_start(5)
  above = "{chart.count_above(melon)}".pad_start(6)
  "  {name(melon)}  {cells} {below}  {above}  {standing_words(chart.standing(melon))}".trim_end()
}

// The key explains only the marks that are in the grid.
pub fn draw(chart: Chart) -> Text {
  melons = chart.melons()
  marks = melons.map(row => melons.map(column => mark_at(chart, row, column)))
  names = melons.map(melon => name(melon).pad_end(3)).join("")

  var lines: List<Text> = ["     {names} lower  higher"]
  for melon in melons { lines.push(draw_row(chart, melon, marks[melon])) }
  lines.push("")
  half = chart.size / 2
  lines.push("  The middle melon has at most {half} lower and at most {half} higher.")
  lines.push("  Beside a column's melon, the row's:")
  for mark in Mark.all {
    if marks.any(row => row.has(mark)) { lines.push("    {mark.symbol.pad_end(3)} {mark.meaning}") }
  }

  lines.join("\n")
}
