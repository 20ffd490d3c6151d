// The running world: it ticks the land, draws it, and keeps what the page shows of it.
import browser
import gpu
import graphics
import widgets/toasts
import ./hand { Trail }
import ./land/brush { Side, Stroke }
import ./land/grid { cell_under }
import ./map/chart { Chart }
import ./panel/journey { Journey }
import ./panel/report { Report }
import ./world { World }

// This plateau has its first large capture within ten seconds.
pub const first_seed = 13

// The land feels the hand this often, however fast it's running.
const stroke_seconds = 0.06

// Each time that the GPU is found it gets a new number, since it has forgotten what it held.
pub type GpuState = looking | missing | found(Int)

pub var gpu_state = GpuState.looking
pub var latest_report: Report? = none
pub var traced: Journey? = none
var screen: HTMLCanvasElement? = none

pub var is_paused = false
pub var is_fast = false
live ticks_per_second = if @is_paused { 0.0 } else if @is_fast { 40.0 } else { 10.0 }

// Only the task that holds the world can change it, so handlers leave their requests here, in
// the order that they came.
type Request = stroke(Trail) | tilt(Side) | new_plateau(seed: Int)
var requests: List<Request> = []
var tilt_count = 0

pub fn toggle_pause() { @is_paused = not @is_paused }

pub fn toggle_fast() { @is_fast = not @is_fast }

pub fn start_over() { ask(:new_plateau(Random.below(1_000_000))) }

pub fn tilt() {
  side = Side.all[@tilt_count % Side.all.size]
  @tilt_count += 1
  ask(:tilt(side))
  toasts.show("The island rises, most of all in the {side.name}.")
}

fn ask(take request: Request) {
  ask_for_strokes()
  @requests.push(request)
}

fn ask_for_strokes() {
  for trail in hand.take_trails() { @requests.push(:stroke(trail)) }
}

fn take_requests() -> List<Request> {
  ask_for_strokes()
  replace(edit @requests, [])
}

pub fn show_on(canvas: HTMLCanvasElement) { @screen = canvas }

// A browser may take its GPU away, as after a long sleep, and then have none for a while.
task find_gpu {
  for attempt in 0..Int.max_value() {
    if await gpu.start() {
      @gpu_state = :found(attempt)
      await gpu.lost()
      @gpu_state = :looking
    } else {
      @gpu_state = :missing
    }

    await sleep(2s)
  }
}

// The land is kept here, outside the GPU, so a lesson's work outlasts the loss of one.
task play {
  run while @screen is some(canvas)

  var world = World(first_seed)
  loop {
    await until @gpu_state is :found(_)
    await play_until_gpu_is_lost(edit world, canvas)
  }
}

fn play_until_gpu_is_lost(edit world: World, canvas: HTMLCanvasElement) {
  this_gpu = @gpu_state
  var chart = Chart(world.snapshot()), backlog = Backlog {}
  @latest_report = world.report()
  var last_frame = await Window.next_frame()
  loop {
    now = await Window.next_frame()
    if @gpu_state != this_gpu { return }

    // A hidden tab gets no frames, so the gap is limited.
    seconds = min((now - last_frame) / 1000.0, 0.1)
    last_frame = now
    was_asked = backlog.obey(edit world, seconds)
    has_ticked = backlog.tick(edit world, seconds * @ticks_per_second)
    if was_asked or has_ticked {
      chart.follow(world.snapshot())
      @latest_report = world.report()
    }

    @traced = journey_under_pointer(world)
    graphics.resize_to_display(canvas)
    chart.animate(F32(seconds))
    chart.draw(canvas, hand.rings(), @traced?.waypoints.map(point => point.reach) else [])
  }
}

fn journey_under_pointer(world: World) -> Journey? {
  world.journey_from(try cell_under(try hand.place))
}

// The time that has passed on the page, and that the world hasn't yet been given.
data Backlog { ticks: F64 = 0.0, hand_seconds: F64 = 0.0 }

// This and `tick` return whether they changed the world.
fn Backlog.obey(edit self, edit world: World, seconds: F64) -> Bool {
  @hand_seconds += seconds
  if @hand_seconds < stroke_seconds { return false }
  held = F32(replace(edit @hand_seconds, 0.0))
  asked = take_requests()
  for request in asked {
    match request {
      :stroke(trail) => world.touch(Stroke { tool: trail.tool, path: trail.path, seconds: held })
      :tilt(side) => world.tilt(side)
      :new_plateau(seed) => world = World(seed)
    }
  }

  not asked.is_empty()
}

fn Backlog.tick(edit self, edit world: World, ticks: F64) -> Bool {
  @ticks += ticks
  count = @ticks.floor().to_int_clamped()
  for _ in 0..count { world.tick() }
  @ticks -= F64(count)
  count > 0
}
