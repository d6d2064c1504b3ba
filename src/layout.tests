test "every board gets a card, and no card covers another" (count: u8, width: u8, height: u8) {
  slots = arrange(Size(count) / 4, Size(width), Size(height))
  expect slots.size == count / 4
  for index, slot in slots {
    expect slot.column + slot.width <= width
    expect slots[..index].all(earlier => {
      earlier.row + earlier.height <= slot.row or earlier.column + earlier.width <= slot.column
    })
  }
}

test "cards are large as far as the screen allows" {
  expect arrange(20, 80, 20).count(slot => slot.is_large()) == 0
  expect arrange(20, 120, 32).count(slot => slot.is_large()) == 6
  expect arrange(20, 200, 46).count(slot => slot.is_large()) == 20
}

test "up and down cross between large and small rows" {
  slots = arrange(20, 120, 32)
  expect neighbor(slots, 5, :down) == 9 and neighbor(slots, 10, :up) == 5
}
