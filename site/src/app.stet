// The page. It lets time pass in the kitchen, and draws it on each frame.
import browser
import gpu
import graphics
import shading { vec2 }
import widgets/shortcuts
import widgets/toasts
import widgets/tooltips
import ./changes { State }
import ./commands
import ./controls { Controls }
import ./frames
import ./kitchen { Kitchen }
import ./layout { Layout }
import ./painter { Painter }
import ./pantry
import ./pot { Pot }
import ./servings { Row }
import ./session
import ./speaker { Loudspeaker, WebAudio }
import ./supper { BowlButtons }
import ./touch

// Once she has filled the pot that the page opens on, only a tap, the press that ends a bar or
// passing time makes a mark.
claim never uses Pot.new except [Kitchen.left_to_her]
claim never uses Pot.knock except [session.tap, session.hear, session.end_bar]
claim never uses Pot.restart_phrase except [session.end_bar]
claim never uses Pot.advance except [session.pass_time, Kitchen.left_to_her]

// No bowl is eaten without an offer to undo it.
claim never uses Row.eat except [supper.eat]

// Nothing replaces a pattern without going by the shelf.
claim never uses session.hush except [pantry.hush, session.begin_lesson]
claim never uses session.begin_lesson except [pantry.begin_lesson]
claim never uses session.next_tune except [pantry.next_tune]
claim never uses session.set_meter except [pantry.set_meter]
claim never uses session.tap except [pantry.tap]
claim never uses session.let_her_cook except [pantry.let_her_cook]
claim never uses State.by_hand except [session.tap, session.set_recipe, session.set_step]

claim never uses session.start_over except [
  pantry.cook_again,
  pantry.take_back,
  session.hush,
  session.next_tune,
]

claim never uses session.set_recipe except [
  session.start_over,
  session.set_meter,
  session.set_flame,
  session.next_seed,
]

// No sound gets round the sound switch.
claim never uses Loudspeaker except [speaker.play]

with Loudspeaker = WebAudio {}

var screen: HTMLCanvasElement? = none
var has_gpu: Bool? = none
var picture_size = vec2(950, 500)
live layout = Layout(@picture_size)

// A browser may take its GPU away, as after a long sleep, and then have none for a while.
task find_gpu {
  loop {
    @has_gpu = await gpu.start()
    if @has_gpu == true {
      await gpu.lost()
      @has_gpu = none
    }

    await sleep(2s)
  }
}

task play {
  run while @has_gpu == true and @screen is some(canvas)

  var painter = Painter()
  _ = frames.begin(await Window.next_frame())
  loop {
    seconds = frames.begin(await Window.next_frame())
    for cue in session.pass_time(seconds) { speaker.play(cue) }
    supper.pass_time(seconds)

    graphics.resize_to_display(canvas)
    @picture_size = vec2(F32(max(canvas.client_width, 1)), F32(max(canvas.client_height, 1)))
    painter.draw(canvas, @layout, session.state.kitchen, supper.setting, session.delight)
  }
}

view Page() {
  // No control hurries the pot.
  claim never uses Kitchen.pass_time

  // Nor does one swap the pot or the row of bowls for a new one.
  claim never uses Pot.new except [session.state]
  claim never uses Row.new except [supper.row]

  var keys = shortcuts.Listener()

  <main
    class="dark"
    on.pointerup={speaker.wake()}
    on.keydown={
      speaker.wake()
      if @keys.press(event, commands.all) is some(chosen) { commands.run(chosen, event) }
    }
  >
    <div class="scene">
      <canvas
        role="img"
        aria-label="A turning pot of pea soup, seen from above. Beside it, Grand-maman plays the spoons and taps her heels, and each beat leaves a mark in the soup."
        on.mount={@screen = element}
        on.pointerdown={touch.land(@layout, event)}
      ></canvas>
      <BowlButtons layout={@layout}/>
      if @has_gpu == false {
        <p>"This page needs WebGPU."</p>
      } else if session.is_she_cooking {
        <p>"Tap her a pattern," <br/> "then work the flame."</p>
      }
    </div>
    <Controls/>
    <toasts.ToastList/>
    <tooltips.Tooltips placement={supper.tip_placement(@layout)}/>
  </main>
}
