// The page: it finds a GPU, and then moves and draws the world on each frame.
import browser
import gpu
import graphics
import shading { vec2 }
import ./camera { Camera }
import ./draw/picture
import ./world { World }

var screen: HTMLCanvasElement? = none
var has_gpu: Bool? = none
var world = World()
var camera = Camera {}

// A browser may take its GPU away, as after a long sleep, and then have none for a while.
task find_gpu {
  loop {
    @has_gpu = await gpu.start()
    if @has_gpu == true {
      await gpu.lost()
      @has_gpu = none
    }

    await sleep(2s)
  }
}

task play {
  run while @has_gpu == true and @screen is some(canvas)

  var last_frame = await Window.next_frame()
  loop {
    now = await Window.next_frame()

    // A hidden tab gets no frames, so the gap is limited.
    @world.advance(min(now - last_frame, 250.0) / 1000.0, 1)
    last_frame = now
    graphics.resize_to_display(canvas)
    @camera.window = vec2(F32(max(canvas.client_width, 1)), F32(max(canvas.client_height, 1)))
    picture.draw(canvas, @world, @camera.shown())
  }
}

view Page() {
  <main>
    <canvas
      role="img"
      aria-label="An island of parks, where ice cream vans drive between spiral queues."
      on.mount={@screen = element}
    ></canvas>
    if @has_gpu == false { <p role="alert">"This page needs a browser with WebGPU."</p> }
  </main>
}
