// Draws the kitchen, from the back to the front. A Painter holds all that lives on the GPU, and
// none of that is state, so a new one can take over if the browser loses its GPU.
import browser
import gpu
import graphics { Frame }
import shading { Camera2d, black, vec2 }
import ./current
import ./kitchen { Kitchen }
import ./soup
import ./specks { Soup, Speck }

pub type Painter { specks: gpu.Buffer<Speck> }

pub fn Painter.new() -> Painter { Painter { specks: specks.new() } }

pub fn Painter.draw(edit self, canvas: HTMLCanvasElement, kitchen: Kitchen) {
  specks.arrange(edit @specks, Soup {
    marks: kitchen.pot.marks,
    flame: kitchen.recipe.flame,
    seed: kitchen.recipe.seed,
    flowed: kitchen.flowed,
    spare: F32(kitchen.spare),
  })

  frame = Frame.new(canvas)
  size = vec2(F32(frame.width) / F32(frame.height), 1) * 2.2
  frame.render_to_screen(black, (edit pass) => {
    pass.camera = Camera2d { top_left: size * -0.5, size }
    soup.draw(edit pass, @specks, current.in_turns(kitchen.flowed))
  })
}
