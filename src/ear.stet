// What the player hears when two melons are thumped.

// The widest gap between two notes that is still too close to call.
pub type Tolerance = Int where 0 <= it <= 1000

// How the first melon of a pair sounds beside the second.
pub type Sound = higher | lower | too_close

// The rule of the ear, for claims about any notes at all.
pub spec fn sound_of(first: Int, second: Int, tolerance: Int) -> Sound {
  if first > second + tolerance {
    :higher
  } else if second > first + tolerance {
    :lower
  } else {
    :too_close
  }
}

pub fn hear(first: Int, second: Int, tolerance: Tolerance) -> Sound {
  claim result == sound_of(first, second, tolerance)

  // The ear may miss a difference, but it never gets one backwards or makes one up.
  claim if result is :higher { first > second }
  claim if result is :lower { first < second }

  gap = first - second
  if gap.abs() <= tolerance { :too_close } else if gap > 0 { :higher } else { :lower }
}

expect hear(103, 100, 3) == :too_close
expect hear(100, 103, 3) == :too_close
expect hear(104, 100, 3) == :higher
expect hear(100, 104, 3) == :lower
expect hear(100, 100, 0) == :too_close
