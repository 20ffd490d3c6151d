// The running world: it ticks the land, draws it, and keeps what the page shows of it.
import browser
import gpu
import graphics
import tab
import widgets/toasts
import ./hand { Trail }
import ./keeping { Unkept }
import ./land/brush { Stroke }
import ./land/grid { cell_under }
import ./lesson/lesson { Island, Line, island_count }
import ./lesson/naming { Names }
import ./lesson/outline { Outline }
import ./lesson_files
import ./map/chart { Chart }
import ./panel/journey { Journey }
import ./panel/report { Report }
import ./world { World }
import ./yielding { give_way }

// This plateau has its first large capture within ten seconds.
pub const first_seed = 13

// The land feels the hand this often, however fast it's running.
const stroke_seconds = 0.06

// Each time that the GPU is found it gets a new number, since it has forgotten what it held.
pub type GpuState = looking | missing | found(Int)

pub var gpu_state = GpuState.looking
pub var latest_report: Report? = none
pub var latest_outline = Outline {}
pub var lines: List<Line> = []
pub var is_catching_up = false
pub var traced: Journey? = none
var screen: HTMLCanvasElement? = none

pub var is_paused = false
pub var is_fast = false
live ticks_per_second = if @is_fast { 40.0 } else { 10.0 }

// Only the task that holds the world can change it, so handlers leave their requests here, in
// the order that they came.
type Request =
  | stroke(Trail)
  | tilt
  | rename(Names)
  | start(Island)
  | go_to_year(ticks: Int)
  | choose(line: Int)
  | flip(to_after: Bool?)
  | undo
  | redo
  | save
  | open(File)

var requests: List<Request> = []

// Whether the latest report takes in all that has been asked.
pub live is_settled = @latest_report is not none and @requests.is_empty() and not @is_catching_up

pub fn toggle_pause() { @is_paused = not @is_paused }

pub fn toggle_fast() { @is_fast = not @is_fast }

pub fn start(island: Island) { ask(:start(island)) }

pub fn start_over() { start(Random.below(island_count)) }

pub fn tilt() { ask(:tilt) }

// Stops time and any tool, so that the moment shown stays.
pub fn hold() {
  @is_paused = true
  hand.let_go()
  ask_for_strokes()
}

pub fn rename(take names: Names) { ask(:rename(names)) }

// The timeline's thumb stays where it's put, though the world hasn't heard yet.
pub fn go_to_year(ticks: Int) {
  (@is_paused, @latest_outline.ticks) = (true, ticks)
  ask_to_leave(:go_to_year(ticks))
}

pub fn choose(line: Int) {
  @is_paused = true
  ask_to_leave(:choose(line))
}

pub fn flip(to_after: Bool? = none) { ask(:flip(to_after)) }

pub fn undo() { ask_to_leave(:undo) }

pub fn redo() { ask_to_leave(:redo) }

pub fn save() { ask(:save) }

pub fn open(file: File) { ask_to_leave(:open(file)) }

// A tool that was still held would at once drop the future of the moment that's gone to.
fn ask_to_leave(take request: Request) {
  hand.let_go()
  ask(request)
}

fn ask(take request: Request) {
  ask_for_strokes()
  @requests.push(request)
}

fn ask_for_strokes() {
  for trail in hand.take_trails() { @requests.push(:stroke(trail)) }
}

fn take_requests() -> List<Request> {
  ask_for_strokes()
  replace(edit @requests, [])
}

pub fn show_on(canvas: HTMLCanvasElement) { @screen = canvas }

// A browser may take its GPU away, as after a long sleep, and then have none for a while.
task find_gpu {
  for attempt in 0..Int.max_value() {
    if await gpu.start() {
      @gpu_state = :found(attempt)
      await gpu.lost()
      @gpu_state = :looking
    } else {
      @gpu_state = :missing
    }

    await sleep(2s)
  }
}

// The lesson is kept here, outside the GPU, so it outlasts the loss of one.
task play {
  run while @screen is some(canvas)

  start = await keeping.restore()
  if start is not :fresh { @is_paused = true }
  var world = if take start is :returned(kept) { kept } else { World(first_seed) }
  loop { await play_until_gpu_changes(edit world, canvas) }
}

// Without a GPU, or in a hidden tab, the lesson still does as it's asked, but time doesn't pass.
fn play_until_gpu_changes(edit world: World, canvas: HTMLCanvasElement) {
  this_gpu = @gpu_state
  var chart: Chart? = if this_gpu is :found(_) { Chart(world.snapshot()) } else { none }
  var pulse = Pulse {}, backlog = Backlog {}, unshown = News.jumped
  show_lesson(edit world)
  loop {
    keeping.keep(world)
    beat = await pulse.next_beat() else continue
    var news = await backlog.obey(edit world, beat.seconds)

    // The map stays as it was until the moment that was asked for is ready.
    @is_catching_up = not world.catch_up()
    if chart is not none and not (beat.is_hidden or @is_catching_up or @is_paused) {
      note(backlog.tick(edit world, beat.seconds * @ticks_per_second), edit news)
    }

    if news != :nothing { show_lesson(edit world) }
    unshown.add(news)
    if @gpu_state != this_gpu { return }
    if @is_catching_up { continue }

    if unshown != :nothing { @latest_report = world.report() }
    @traced = journey_under_pointer(world)
    if edit chart is some(shown) { draw(edit shown, canvas, world, unshown, beat.seconds) }
    unshown = :nothing
  }
}

fn show_lesson(edit world: World) {
  @latest_outline = world.outline()
  if world.changed_lines() is some(changed) { @lines = changed }
}

// One turn of the loop, and how long it stands for.
data Beat { seconds: F64, is_hidden: Bool }

// A hidden tab gets no frames, but it still has to finish what it was asked.
type Wakeup = frame(milliseconds: F64) | hidden_work

live has_work_while_hidden = not (tab.visible or @is_settled)

data Pulse { last: Wakeup? = none }

// It's none if there's no beat yet. The first wakeup only starts the clock.
fn Pulse.next_beat(edit self) -> Beat? {
  now = try await next_wakeup()
  match (try replace(edit @last, now), now) {
    // The tab may have been hidden between two frames, so their gap is limited.
    (:frame(from), :frame(to)) => Beat { seconds: min((to - from) / 1000.0, 0.1), is_hidden: false }

    // There's no gap to measure. Requests are only taken every `stroke_seconds`, so counting it as
    // that long has them carried out at once.
    else => Beat { seconds: stroke_seconds, is_hidden: now == :hidden_work }
  }
}

// This waits a second at most, so that a hidden tab's last change is still kept.
fn next_wakeup() -> Wakeup? {
  if @has_work_while_hidden {
    await give_way()
    return :hidden_work
  }

  await race(
    () => some(Wakeup.frame(await Window.next_frame())),
    () => {
      await sleep(1s)
      none
    },
    () => {
      await until @has_work_while_hidden
      none
    },
  )
}

// What has become of the land since it was last shown.
type News = nothing | changed | jumped

fn News.add(edit self, more: News) {
  if Int(more) > Int(self) { self = more }
}

// What a request or the passing of time has done, and so what the map has to show and the browser
// has to keep.
table Effect | news: News | unkept: Unkept {
  nothing    | :nothing   | :nothing
  replayed   | :changed   | :moment
  looked     | :jumped    | :moment
  changed    | :changed   | :lesson
  replaced   | :jumped    | :lesson
}

fn note(effect: Effect, edit news: News) {
  keeping.note(effect.unkept)
  news.add(effect.news)
}

fn draw(edit chart: Chart, canvas: HTMLCanvasElement, world: World, news: News, seconds: F64) {
  if news == :changed { chart.follow(world.snapshot()) }
  if news == :jumped { chart.jump_to(world.snapshot()) }
  graphics.resize_to_display(canvas)
  chart.animate(F32(seconds))
  chart.draw(canvas, hand.rings(), @traced?.waypoints.map(point => point.reach) else [])
}

fn journey_under_pointer(world: World) -> Journey? {
  world.journey_from(try cell_under(try hand.place))
}

// The time that has passed on the page, and that the world hasn't yet been given.
data Backlog { ticks: F64 = 0.0, hand_seconds: F64 = 0.0 }

fn Backlog.obey(edit self, edit world: World, seconds: F64) -> News {
  @hand_seconds += seconds
  if @hand_seconds < stroke_seconds { return :nothing }
  held = F32(replace(edit @hand_seconds, 0.0))
  var news = News.nothing
  for request in take_requests() { note(await carry_out(request, edit world, held), edit news) }
  news
}

fn carry_out(request: Request, edit world: World, held: F32) -> Effect {
  match request {
    :stroke(trail) => {
      world.touch(Stroke { tool: trail.tool, path: trail.path, seconds: held }, trail.is_first)
      :changed
    }
    :tilt => {
      toasts.show("The island rises, most of all in the {world.tilt().name}.")
      :changed
    }
    :rename(names) => if world.rename(names) { :changed } else { :nothing }
    :start(island) => {
      world.start(island)
      :changed
    }
    :go_to_year(ticks) => {
      world.go_to_year(ticks)
      :looked
    }
    :choose(line) => {
      world.choose(line)
      :looked
    }
    :flip(to_after) => if world.flip(to_after) { pause_on(:looked) } else { :nothing }
    :undo => if world.undo() { pause_on(:replaced) } else { :nothing }
    :redo => if world.redo() { pause_on(:replaced) } else { :nothing }
    :open(file) => if await lesson_files.open(edit world, file) {
      pause_on(:replaced)
    } else {
      :nothing
    }
    :save => {
      lesson_files.download(world)
      :nothing
    }
  }
}

fn pause_on(effect: Effect) -> Effect {
  @is_paused = true
  effect
}

fn Backlog.tick(edit self, edit world: World, ticks: F64) -> Effect {
  @ticks += ticks
  count = @ticks.floor().to_int_clamped()
  @ticks -= F64(count)
  length = world.length()
  if not world.play(count) { return :nothing }
  if world.length() > length { :changed } else { :replayed }
}
