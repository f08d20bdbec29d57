test "shelves have room between them, and hold a hundred dice that don't overlap" {
  layout = Layout(each(1..=8))
  expect layout.top(:pan) - layout.bottom(:tray(layout.tray_count - 1)) > 18.0
  seats = List.filled_by(100, seat => layout.seat(:pan, seat))
  for index, seat in seats {
    expect shelf_left < seat.x < shelf_left + shelf_width
    expect layout.top(:pan) < seat.y < layout.bottom(:pan) < board_height
    expect seats[..index].all(other => (other - seat).length() > layout.die_size())
  }
}
