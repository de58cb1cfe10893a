test "from a tune of your own, she goes through all seven of hers and begins again" {
  var rhythm = Rhythm.written("x...........", "............", "............"), names = List<Text>()
  for _ in 0..8 {
    rhythm = after(rhythm).rhythm
    names.push(name_of(rhythm))
  }

  expect names == all.map(known => known.name) + [all[0].name]
}
