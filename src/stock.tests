import ./model { UpTo, model_sound }

test "the notes are taken in order, however far apart they are" {
  expect pile_from("112,115,110", 3).notes == [112, 115, 110]
  expect pile_from("1000000,0,0500", 10).notes == [1_000_000, 0, 500]
  expect pile_from("0,0,8,7,11", 3).notes == [0, 0, 8, 7, 11]
  expect pile_from("9,{"0".repeat(40)}5,00", 0).notes == [9, 5, 0]
}

test "a note is in digits alone, and at most a million" {
  word = each("", "x", "-1", "-0", "+1", " 1", "1 ", "1.0", "1e3", "1_0", "0x1", "٣", "1000001")
  expect pile_from("{word},20,30", 3) fails :bad_note(1)
  expect pile_from("20,30,{word}", 3) fails :bad_note(3)
}

test "a note that would wrap around is too large" {
  expect pile_from("20,{each("4294967297", "18446744073709551617")},30", 3) fails :bad_note(2)
}

test "only single commas separate the notes" {
  expect pile_from(each("", ",10,20,30", "10 20 30", "10;20;30"), 3) fails :bad_note(1)
  expect pile_from(each("10,,20,30", "10, 20, 30"), 3) fails :bad_note(2)
  expect pile_from("10,20,30,", 3) fails :bad_note(4)
}

test "the count is odd, from 3 to 25" {
  count = each(1..=28)
  list = List.filled_by(count, at => "{10 * at}").join(",")
  if count is 3 | 5 | 7 | 9 | 11 | 13 | 15 | 17 | 19 | 21 | 23 | 25 {
    expect pile_from(list, 3).notes.size == count
  } else {
    expect pile_from(list, 3) fails BadList.bad_pile(:bad_count(count))
  }
}

test "whether the middle melon can be told from the others depends on the tolerance" {
  expect pile_from("10,11,12", 1).middle == 1
  expect pile_from("10,11,12", 2) fails :bad_pile(:unclear_middle(1, 0, 2))

  tolerance = each(0, 3)
  expect pile_from("5,5,5", tolerance) fails :bad_pile(:shared_middle(0, 1))
  expect pile_from(each("0,5,5", "0,9,9,20,30"), tolerance) fails :bad_pile(:shared_middle(1, 2))
}

test "a list is refused only if another melon sounds just as the middle one does" (
  notes: [UpTo<9>; 5],
) {
  tolerance = each(0, 1, 3)
  list = notes.map(note => "{note}").join(",")
  middle_sounds = notes.map(other => model_sound(notes.sorted()[2], other, tolerance))
  sounds = notes.map(note => notes.map(other => model_sound(note, other, tolerance)))
  if sounds.count(row => row == middle_sounds) == 1 {
    expect pile_from(list, tolerance).notes == notes.map(note => Int(note))
  } else if notes.count(note => note == notes.sorted()[2]) > 1 {
    expect pile_from(list, tolerance) fails :bad_pile(:shared_middle(_, _))
  } else {
    expect pile_from(list, tolerance) fails :bad_pile(:unclear_middle(_, _, _))
  }
}
