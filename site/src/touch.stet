// What a finger or the pointer plays when it lands on the picture.
import shading { Vec2, vec2 }
import ./commands
import ./layout { Layout }
import ./rhythm { Part }
import ./stove { pot_radius }

// These are in the room's units, where y runs down from the seat of her chair. The first three
// take in all of her, with her chair and her board.
const her_reach: F32 = 23
const her_top: F32 = -43
const her_bottom: F32 = 31

const top_of_feet: F32 = 13

// Her open hand waits beside her shoulder, on our right.
const left_of_hand: F32 = 6
const top_of_hand: F32 = -21
const bottom_of_hand: F32 = -8

pub fn land(layout: Layout, press: PointerEvent) {
  uv = vec2(F32(press.x / press.width), F32(press.y / press.height))
  point = layout.view.top_left + uv * layout.view.size
  if press.button == 0 and part_at(layout, point) is some(part) {
    commands.tap(part, press.time_stamp)
  }
}

// Her feet play a heel, her open hand a roll, and the rest of her a clack, as the pot does too.
fn part_at(layout: Layout, point: Vec2) -> Part? {
  if layout.pot.inward(point).length() < pot_radius { return :clack }

  at = layout.room.inward(point)
  if at.x.abs() > her_reach or at.y < her_top or at.y > her_bottom { return none }
  if at.y > top_of_feet { return :heel }
  if at.x > left_of_hand and top_of_hand < at.y < bottom_of_hand { :roll } else { :clack }
}
