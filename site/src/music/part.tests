test "a step holds one note, which a second press takes away" {
  one = toggled(silence, 15, 8)
  expect one == "...............8"
  expect toggled(one, 15, 1) == "...............1"
  expect toggled(one, 15, 8) == silence
}

test "the room after a note goes round the end of the bar" {
  expect room_after("..1..5........3.", 2) == 3
  expect room_after("..1..5........3.", 14) == 4
  expect room_after("....1...........", 4) == 16
}
