// The page: it steps the world and draws it on each frame.
import browser
import gpu
import graphics
import shading { vec2 }
import ./beds { Recipe }
import ./scene { Scene }
import ./world { World }

var screen: HTMLCanvasElement? = none
var has_gpu: Bool? = none

// The page opens partway through an experiment, so that there's a range to see at once.
var world = World.new(Recipe.thrust_belt.beds(), travel: 75)

// A browser may take its GPU away, as after a long sleep, and then have none for a while.
task find_gpu {
  loop {
    @has_gpu = await gpu.start()
    if @has_gpu == true {
      await gpu.lost()
      @has_gpu = none
    }

    await sleep(2s)
  }
}

task play {
  run while @has_gpu == true and @screen is some(canvas)

  var scene = Scene.new(@world)
  var last_frame = await Window.next_frame()
  loop {
    now = await Window.next_frame()

    // A hidden tab gets no frames, so the gap is limited.
    seconds = F32(min(now - last_frame, 100.0) / 1000.0)
    last_frame = now
    graphics.resize_to_display(canvas)
    @world.resize(vec2(F32(max(canvas.client_width, 1)), F32(max(canvas.client_height, 1))))
    @world.step(seconds)
    scene.draw(@world, canvas)
  }
}

view Page() {
  <main>
    <canvas
      role="img"
      aria-label="Colored beds of sand in a glass box, which a wall pushes into mountains"
      on.mount={@screen = element}
    ></canvas>
    if @has_gpu == false { <p role="alert">"This page needs WebGPU."</p> }
  </main>
}
