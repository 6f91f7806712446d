// A melon's name is a capital letter, from A on.
import ./pile { Melon }

const letters = "ABCDEFGHIJKLMNOPQRSTUVWXYZ"

pub fn name(melon: Melon) -> Str { letters[melon..melon + 1] }

// The melon that has this letter, in either case, if the pile were large enough.
pub fn melon_named(word: Str) -> Melon? {
  if word.size != 1 { return none }
  letters.find_bytes(word.upper_ascii())
}

// Words such as "A, B and C".
pub fn list_names(melons: [Melon]) -> Text {
  [.., last] = melons else panic("there's no melon to name")
  if melons.size == 1 { return name(last) }
  "{melons[..melons.size - 1].map(melon => name(melon)).join(", ")} and {name(last)}"
}
