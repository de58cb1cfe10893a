import ./bloom
import ./kitchen { Kitchen }

test "left alone, she brings the pot into flower again and again" {
  set_time_limit(120s)
  var kitchen = Kitchen.left_to_her(), ticks = 0, flowers = List<Int>()
  for course in courses {
    for _ in 0..course.bars * ticks_per_bar {
      kitchen.tick()
      ticks += 1
    }

    if bloom.judge(kitchen.pot, recipe_after(ticks - 1)) is :rosette(petals) {
      flowers.push(petals)
    }
  }

  expect flowers == [8, 16, 10, 20, 12, 10, 12, 16, 12]
  expect recipe_after(ticks) == recipe_after(0)
}
