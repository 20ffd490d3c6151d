// The running world: it ticks the land, draws it, and keeps what the page shows of it.
import browser
import gpu
import graphics
import ./hand
import ./map/chart { Chart }
import ./world { World }

// This plateau has its first large capture within ten seconds.
pub const first_seed = 13
const ticks_per_second = 10.0

// Each time that the GPU is found it gets a new number, since it has forgotten what it held.
pub type GpuState = looking | missing | found(Int)

pub var gpu_state = GpuState.looking
var screen: HTMLCanvasElement? = none

pub fn show_on(canvas: HTMLCanvasElement) { @screen = canvas }

// A browser may take its GPU away, as after a long sleep, and then have none for a while.
task find_gpu {
  for attempt in 0..Int.max_value() {
    if await gpu.start() {
      @gpu_state = :found(attempt)
      await gpu.lost()
      @gpu_state = :looking
    } else {
      @gpu_state = :missing
    }

    await sleep(2s)
  }
}

// The land is kept here, outside the GPU, so a lesson's work outlasts the loss of one.
task play {
  run while @screen is some(canvas)

  var world = World(first_seed)
  loop {
    await until @gpu_state is :found(_)
    await play_until_gpu_is_lost(edit world, canvas)
  }
}

fn play_until_gpu_is_lost(edit world: World, canvas: HTMLCanvasElement) {
  this_gpu = @gpu_state
  var chart = Chart(world.snapshot()), ticks_due = 0.0
  var last_frame = await Window.next_frame()
  loop {
    now = await Window.next_frame()
    if @gpu_state != this_gpu { return }

    // A hidden tab gets no frames, so the gap is limited.
    seconds = min((now - last_frame) / 1000.0, 0.1)
    last_frame = now
    ticks_due += seconds * ticks_per_second
    if ticks_due >= 1.0 {
      if hand.take_stroke(0.1) is some(stroke) { world.touch(stroke) }
      world.tick()
      ticks_due -= 1.0
      chart.follow(world.snapshot())
    }

    graphics.resize_to_display(canvas)
    chart.animate(F32(seconds))
    chart.draw(canvas, hand.rings())
  }
}
