// The page: it steps the world 60 times a second, and draws it on each frame.
import browser
import gpu
import graphics
import ./draw/painter { Painter }
import ./motion/dials { Dials }
import ./tube/signs { Sign }
import ./world { World, step_seconds }

var screen: HTMLCanvasElement? = none
var has_gpu: Bool? = none

// A browser may take its GPU away, as after a long sleep, and then have none for a while.
task find_gpu {
  loop {
    @has_gpu = await gpu.start()
    if @has_gpu == true {
      await gpu.lost()
      @has_gpu = none
    }

    await sleep(2s)
  }
}

task play {
  run while @has_gpu == true and @screen is some(canvas)

  var world = World(Sign.cocktail.tube(), :neon)
  painter = Painter()
  var last_frame = await Window.next_frame(), unspent = step_seconds / 4
  loop {
    now = await Window.next_frame()

    // Steps are all the same length. A hidden tab gets no frames, so the gap is limited.
    unspent = min(unspent + F32(now - last_frame) / 1000, 3.25 * step_seconds)
    last_frame = now
    graphics.resize_to_display(canvas)
    world.resize(F32(canvas.width) / F32(max(canvas.height, 1)))
    while unspent >= step_seconds {
      world.step(Dials {})
      unspent -= step_seconds
    }

    painter.paint(world, canvas)
  }
}

view Page() {
  <main>
    <canvas
      id="lens"
      role="img"
      aria-label="A neon sign on a brick wall"
      on.mount={@screen = element}
    ></canvas>
    if @has_gpu == false {
      <p role="alert">"This page needs a browser that has WebGPU."</p>
    }
  </main>
}
