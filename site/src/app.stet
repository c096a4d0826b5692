// The page: it steps the sea 60 times a second, and draws it on each frame.
import browser
import gpu
import graphics
import shading
import site
import ./paint/ribbons
import ./sea { new_sea }

const config = site.Config { wasm: ["site/src/sea"] }

const step_seconds = 1.0 / 60.0

var screen: HTMLCanvasElement? = none
var has_gpu: Bool? = none

// A browser may take its GPU away, as after a long sleep, and then have none for a while.
task find_gpu {
  loop {
    @has_gpu = await gpu.start()
    if @has_gpu == true {
      await gpu.lost()
      @has_gpu = none
    }

    await sleep(2s)
  }
}

task play {
  run while @has_gpu == true and @screen is some(canvas)

  var ocean = new_sea(0.6)
  var last_frame = await Window.next_frame(), unspent = step_seconds / 4.0
  loop {
    now = await Window.next_frame()

    // Steps are all the same length. A hidden tab gets no frames, so the gap is limited.
    unspent = min(unspent + (now - last_frame) / 1000.0, 4.25 * step_seconds)
    last_frame = now
    graphics.resize_to_display(canvas)
    while unspent >= step_seconds {
      ocean.step(0.6)
      unspent -= step_seconds
    }

    silk = ribbons.lit(gpu.Buffer.of(ocean.packed_poses()))
    graphics.Frame.new(canvas).render_to_screen(shading.black, (edit pass) => {
      pass.camera = shading.Camera2d {
        top_left: shading.vec2(-92, -72),
        size: shading.vec2(184, 115),
      }

      ribbons.draw(edit pass, silk)
    })
  }
}

view Page() {
  <main>
    <canvas
      role="img"
      aria-label="A sea of blue silk, billowing on a stage."
      on.mount={@screen = element}
    ></canvas>
    if @has_gpu == false { <p role="alert">"This page needs WebGPU."</p> }
  </main>
}
