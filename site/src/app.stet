// The page: it steps the sea 60 times a second, and draws it on each frame.
import browser
import gpu
import graphics
import site
import ./controls { Controls }
import ./desk
import ./paint/scene
import ./rules/census { Census }
import ./sea { new_sea }
import ./silk/bead { precise_step_seconds }

const config = site.Config { wasm: ["site/src/sea"] }

var screen: HTMLCanvasElement? = none
var has_gpu: Bool? = none
var figures: Census? = none

// A browser may take its GPU away, as after a long sleep, and then have none for a while.
task find_gpu {
  loop {
    @has_gpu = await gpu.start()
    if @has_gpu == true {
      await gpu.lost()
      @has_gpu = none
    }

    await sleep(2s)
  }
}

// The sea isn't on the GPU, so it just waits while there's none.
task play {
  run while @screen is some(canvas)

  var ocean = new_sea(wind())
  var last_frame = await Window.next_frame(), unspent = precise_step_seconds / 4.0
  loop {
    now = await Window.next_frame()

    // Steps are all the same length. A hidden tab gets no frames, so the gap is limited.
    unspent = min(unspent + (now - last_frame) / 1000.0, 4.25 * precise_step_seconds)
    last_frame = now

    if @has_gpu != true {
      desk.drop_hand()
      continue
    }

    // On a fast screen, some frames have nothing new to show.
    if unspent < precise_step_seconds { continue }
    if desk.take_request_to_mend() { ocean.mend() }
    while unspent >= precise_step_seconds {
      ocean.step(wind(), desk.next_hand())
      unspent -= precise_step_seconds
    }

    @figures = ocean.census()
    graphics.resize_to_display(canvas)
    scene.draw(canvas, ocean.snapshot())
  }
}

fn wind() -> F32 { F32(desk.wind_percent) / 100 }

view Page() {
  <main class="dark" on.keydown={controls.hear_key(event)}>
    <canvas
      role="application"
      tabindex="0"
      aria-describedby="keys"
      aria-label="A sea of blue silk, billowing on a stage."
      on.mount={@screen = element}
      on.pointerdown={desk.press(event)}
      on.pointermove={desk.move(event)}
      on.pointerup={desk.release(event)}
      on.pointerleave={desk.leave()}
      on.pointercancel={desk.cancel(event)}
      on.keydown={desk.press_key(event)}
      on.keyup={desk.release_key(event)}
      on.blur={desk.lose_focus()}
    ></canvas>
    <p id="keys">"The arrow keys move the tool. Space taps, or drags while it's held."</p>
    <h1>"A Sea of Silk"</h1>
    if @has_gpu == false { <p role="alert">"This page needs WebGPU."</p> }
    <Controls figures={@figures}/>
  </main>
}
