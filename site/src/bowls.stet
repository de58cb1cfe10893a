// Draws the bowls and the ladle. Each has the soup's units, so its soup has a radius of 1.0.
import gpu
import graphics { RenderPass, Sampler, Texture }
import shading {
  Camera2d, Quad, Rgb, Rgba, Vec2, abs, black, cos, mix, saturate, sin, smoothstep, srgb,
  transparent, vec2,
}
import ./layout { Layout, Place, bowl_rim }
import ./servings { BowlNumber, Row, Serving, bowl_count }
import ./soup
import ./specks { Soup, Speck }

const portrait_pixels = 640
const china = srgb(0xfff8ea)
const glaze_red = srgb(0xc22f28)
const tin = srgb(0xc4ccd6)

// `progress` runs from 0.0, when the ladle dips, to 1.0, when it has been poured.
pub data Ladling { bowl: BowlNumber, progress: F32 = 0 }

// All that's going on at the table. The admired bowl is held up for a closer look.
pub data Setting { row: Row, ladlings: List<Ladling>, admired: BowlNumber? }

data Portrait { serving: Serving, texture: Texture }

// `raised` eases from 0.0, on the table, to 1.0.
data Bowl { portrait: Portrait? = none, raised: F32 = 0 }

pub type Bowls { all: List<Bowl> } where all.size == bowl_count

pub fn Bowls.new() -> Bowls { Bowls { all: List.filled(bowl_count, Bowl {}) } }

// A serving is drawn just once, in the same way as the pot is, and `scratch` is overwritten for it.
pub fn Bowls.update(edit self, setting: Setting, edit scratch: gpu.Buffer<Speck>) {
  for number in 0..bowl_count {
    edit bowl = @all[number]
    bowl.raised = mix(bowl.raised, if setting.admired == number { 1 } else { 0 }, 0.2)
    serving = setting.row.bowls[number] else {
      bowl.portrait = none
      continue
    }

    is_current = bowl.portrait is some(portrait) and portrait.serving == serving
    if not is_current { bowl.portrait = portray(serving, edit scratch) }
  }
}

fn portray(serving: Serving, edit scratch: gpu.Buffer<Speck>) -> Portrait {
  specks.arrange(edit scratch, Soup { marks: serving.marks, flame: serving.recipe.flame })

  texture = graphics.create_texture_by_drawing(
    portrait_pixels,
    portrait_pixels,
    transparent,
    (edit pass) => {
      pass.camera = Camera2d { top_left: vec2(-1, -1), size: vec2(2, 2) }
      soup.draw(edit pass, scratch, 0)
    },
    sampler: Sampler { repeats: false },
  )

  Portrait { serving, texture }
}

pub fn Bowls.draw(self, edit pass: RenderPass, layout: Layout, setting: Setting) {
  for number in List.filled_by(bowl_count, k => k).sorted_by(k => @all[k].raised) {
    (bowl, resting) = (@all[number], layout.bowl(number))
    progress = setting.ladlings.first_where(ladling => ladling.bowl == number)?.progress else 1
    pass.camera = layout.camera(resting.toward(layout.held_up(resting), bowl.raised))
    pass.draw_quads(
      gpu.Buffer.of([Quad.square(Vec2.zero(), 1.6)]),
      :alpha,
      quad => quad,
      (pixel, _) => china_at(pixel.position_2d(), pixel.width_of(here => here.position_2d().x)),
    )
    if bowl.portrait is some(portrait) { portrait.draw(edit pass, smoothstep(0.7, 0.95, progress)) }
  }

  for ladling in setting.ladlings { @draw_ladle(edit pass, layout, ladling) }
}

fn Bowls.draw_ladle(self, edit pass: RenderPass, layout: Layout, ladling: Ladling) {
  portrait = @all[ladling.bowl].portrait else return
  (bowl, progress) = (layout.bowl(ladling.bowl), ladling.progress)
  dipped = Place { origin: layout.pot.origin, scale: layout.pot.scale * 0.25 }
  pouring = Place { origin: bowl.origin + vec2(1, -0.9) * bowl.scale, scale: bowl.scale }
  pass.camera = layout.camera(dipped.toward(pouring, smoothstep(0.2, 0.72, progress)))
  pass.draw_quads(
    gpu.Buffer.of([smoothstep(0, 0.08, progress) * smoothstep(1, 0.92, progress)]),
    :alpha,
    _ => Quad.square(vec2(1, 1), 2.8),
    (pixel, presence) => ladle_at(pixel.position_2d(), presence),
  )
  portrait.draw(edit pass, smoothstep(0.03, 0.2, progress) * smoothstep(0.92, 0.7, progress))
}

fn Portrait.draw(self, edit pass: RenderPass, radius: F32) {
  texture = @texture
  pass.draw_quads(
    gpu.Buffer.of([Quad.square(Vec2.zero(), radius)]),
    :alpha,
    quad => quad,
    (pixel, _) => pixel.sample_with_bias(texture, pixel.uv, -0.5)
      .rgb()
      .with_alpha(smoothstep(1, 0.97, (pixel.uv * 2 - 1).length())),
  )
}

// A bowl has a row of dots round its lip, and a flower at the bottom for whoever finishes it.
fn china_at(at: Vec2, blur: F32) -> Rgba {
  (radius, angle) = (at.length(), at.y.atan2(at.x + 0.0001))
  dots = vec2(sin(angle * 14) / 13, radius - 1.08).length() - 0.028
  flower = abs(radius - 0.16 - 0.2 * abs(cos(angle * 3))) - 0.012
  pattern = min(min(dots, abs(radius - 1.18) - 0.025), min(flower, radius - 0.06))
  glazed = china.mix(glaze_red, smoothstep(blur, -blur, pattern)) * hollow(at)
  shadow = black.with_alpha(0.65 * smoothstep(1.4, 1.05, (at - vec2(0.1, 0.14)).length()))
  shadow.mix(glazed.opaque(), smoothstep(blur, -blur, radius - bowl_rim))
}

fn ladle_at(at: Vec2, presence: F32) -> Rgba {
  along = saturate(at.dot(vec2(0.6, 0.8)) / 4.2)
  off_handle = (at - vec2(0.6, 0.8) * (along * 4.2)).length() - mix(0.1, 0.24, along)
  shade = if at.length() < 1.12 { hollow(at) } else { 0.5 - off_handle * 3 }
  (tin * shade).with_alpha(presence * smoothstep(0.02, -0.02, min(at.length() - 1.12, off_handle)))
}

// How much light reaches the inside of a cup that's lit from the top left.
fn hollow(at: Vec2) -> F32 {
  mix(
    0.78 + (at.dot(vec2(0.6, 0.8)) * 0.26 - 0.1) * at.length(),
    0.97,
    smoothstep(0.98, 1.04, at.length()),
  )
}
