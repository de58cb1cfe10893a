// Draws the kitchen, from the back to the front. A Painter holds all that lives on the GPU, and
// none of that is state, so a new one can take over if the browser loses its GPU.
import browser
import gpu
import graphics { Frame, RenderPass }
import shading { black }
import ./bowls { Bowls, Setting }
import ./cat
import ./granny
import ./kitchen { Kitchen }
import ./layout { Edge, Layout }
import ./pose { Pose }
import ./room
import ./shapes
import ./soup
import ./specks { Speck }
import ./stove
import ./surface

pub type Painter { specks: gpu.Buffer<Speck>, bowls: Bowls }

pub fn Painter.new() -> Painter { Painter { specks: specks.new(), bowls: Bowls() } }

pub fn Painter.draw(
  edit self,
  canvas: HTMLCanvasElement,
  layout: Layout,
  kitchen: Kitchen,
  setting: Setting,
  delight: F32,
) {
  @bowls.update(setting, edit @specks)
  specks.arrange(edit @specks, kitchen.soup())
  pose = Pose(kitchen, delight)

  frame = Frame.new(canvas)
  pixel_size = layout.view.size.y / F32(frame.height)
  frame.render_to_screen(black, (edit pass) => {
    pass.camera = layout.camera(layout.room)
    room.draw(edit pass, kitchen.clock.time(), kitchen.bar_progress())
    shapes.draw(edit pass, granny.figure(pose) + cat.figure(pose))
    @draw_stove(edit pass, layout, kitchen, pixel_size)
    @bowls.draw(edit pass, layout, setting)
  })
}

fn Painter.draw_stove(
  self,
  edit pass: RenderPass,
  layout: Layout,
  kitchen: Kitchen,
  pixel_size: F32,
) {
  (contents, time) = (kitchen.soup(), kitchen.clock.time())
  pass.camera = layout.camera(layout.pot)
  edge = Edge { ..layout.stove_edge, point: layout.pot.inward(layout.stove_edge.point) }
  stove.draw_top(edit pass, edge, contents.flame, time)
  soup.draw(edit pass, @specks, contents.turns())
  surface.draw_ripples(edit pass, contents, time)
  stove.draw_pot(edit pass, pixel_size / layout.pot.scale)
  surface.draw_steam(edit pass, contents, time)
}
