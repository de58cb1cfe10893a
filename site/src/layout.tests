fn is_in_view(layout: Layout, place: Place, radius: F32) -> Bool {
  near = place.origin - place.scale * radius - layout.view.top_left
  far = place.origin + place.scale * radius - layout.view.top_left
  near.x >= 0 and near.y >= 0 and far.x <= layout.view.size.x and far.y <= layout.view.size.y
}

test "the pot, Grand-maman and every bowl fit a window of any shape" {
  layout = Layout(vec2(F32(each(3..40)) / 10, 1) * each(F32(240), 500, 1200))
  expect is_in_view(layout, layout.pot, 1.2) and is_in_view(layout, layout.room, 43)
  for number in 0..bowl_count {
    expect is_in_view(layout, layout.bowl(number), 1.2)
    expect is_in_view(layout, layout.held_up(layout.bowl(number)), 1.2)
    expect is_in_view(layout, layout.eat_button(number), 1)
  }
}
