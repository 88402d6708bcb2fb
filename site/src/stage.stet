// The page's state, and the loop that moves the reef and draws it.
import browser
import gpu
import graphics
import ./lens
import ./life/reef { Reef, tick_seconds }
import ./paint/scene { Scenery }

pub var has_gpu: Bool? = none

var screen: HTMLCanvasElement? = none
var world = Reef(window_aspect())

fn window_aspect() -> F32 {
  (width, height) = Window.size()
  F32(max(width, 1)) / F32(max(height, 1))
}

pub fn show_on(canvas: HTMLCanvasElement) { @screen = canvas }

// A browser may take its GPU away, as after a long sleep, and then have none for a while. The reef
// is kept on the CPU, so it carries on from where it was.
task find_gpu {
  loop {
    @has_gpu = await gpu.start()
    if @has_gpu == true {
      await gpu.lost()
      @has_gpu = none
    }

    await sleep(2s)
  }
}

task play {
  run while @has_gpu == true and @screen is some(canvas)

  scenery = Scenery(@world.size)
  var last_frame = await Window.next_frame(), unspent = tick_seconds / 4
  loop {
    now = await Window.next_frame()

    // Ticks are all the same length. A hidden tab gets no frames, so the gap is limited.
    unspent += F32(min(now - last_frame, 100.0) / 1000.0)
    last_frame = now
    while unspent >= tick_seconds {
      @world.step()
      unspent -= tick_seconds
    }

    graphics.resize_to_display(canvas)
    scenery.draw(canvas, @world, lens.overview(@world.size, window_aspect()))
  }
}
