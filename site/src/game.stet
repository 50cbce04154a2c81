// The page's state, and the loop that steps the world 60 times a second and draws it on each frame.
import browser
import graphics
import page { Rect }
import shading { Vec2 }
import ./advice
import ./best
import ./draw/marks { Mark }
import ./draw/scene { Scene }
import ./draw/view { Stage, View }
import ./gpu_hunt
import ./hand { Hand }
import ./layout
import ./messages
import ./players { Players }
import ./press { Reach }
import ./report { Report }
import ./sim/weather { Weather }
import ./sim/world { World, tick_seconds }
import ./today

// The figures are brought up to date this often, which is as fast as anyone can read them.
const ticks_per_report = 12

pub var latest: Report? = none
pub var is_paused = false
pub var shows_help = false
pub var shows_choice = false
pub var message_room = Rect { x: 0.0, y: 0.0, width: 0.0, height: 0.0 }

var screen: HTMLCanvasElement? = none
var last_view: View? = none
var players = Players()
var new_mornings = 0

pub live is_watching = @players.is_watching()

pub fn draw_on(canvas: HTMLCanvasElement) { @screen = canvas }

// Whether the world is taking its ticks.
fn is_flight_going() -> Bool {
  not @is_paused and not @shows_help and not @shows_choice and gpu_hunt.has_gpu == true
}

pub fn press(pointer: Int, at: Vec2) {
  // Nothing that's pressed while the flight is held still ever reaches the hand.
  claim before Hand.put_down() { last is_flight_going returned true }

  // If the page missed this pointer's coming up, its last press mustn't follow the new one.
  if is_flight_going() { @players.hand.put_down(pointer, at) } else { lift(pointer) }
}

pub fn drag(pointer: Int, at: Vec2) { @players.hand.move(pointer, at) }

pub fn lift(pointer: Int) { @players.hand.lift(pointer) }

pub fn move_aim(steps: Int) { @players.hand.move_aim(steps) }

pub fn tap_at_aim(reach: Reach, is_repeat: Bool) {
  claim before Hand.tap_at_aim() { last is_flight_going returned true }

  view = @last_view else return
  if is_flight_going() {
    if is_repeat {
      @players.hand.repeat_key(reach, view)
    } else {
      @players.hand.tap_at_aim(reach, view)
    }
  } else if not is_repeat {
    release_key(reach)
  }
}

pub fn release_key(reach: Reach) { @players.hand.release_key(reach) }

pub fn toggle_helper() { @players.toggle_helper() }

pub fn show_help(is_shown: Bool) { @shows_help = is_shown }

pub fn show_choice(is_shown: Bool) { @shows_choice = is_shown }

pub fn toggle_pause() { @is_paused = not @is_paused }

pub fn try_again() { begin_morning() }

pub fn start_in_new_country() {
  today.draw_country()
  begin_morning()
}

pub fn choose_weather(chosen: Weather) {
  today.set_weather(chosen)
  @shows_choice = false
  begin_morning()
}

// Every morning but the page's first begins here.
fn begin_morning() {
  @new_mornings += 1
  @is_paused = false
  messages.clear()
}

// The world isn't on the GPU, so if that's lost the flight waits, and only the Scene is made again.
task play {
  run while @screen is some(canvas)
  restart on @new_mornings

  var world = World(today.country, weather: today.weather)
  @players.begin_morning()
  show_figures(world)
  loop {
    _ = await Window.next_frame()
    if gpu_hunt.has_gpu == true { await play_while_there_is_a_gpu(edit world, canvas) }
  }
}

fn play_while_there_is_a_gpu(edit world: World, canvas: HTMLCanvasElement) {
  lost_before = gpu_hunt.losses
  var scene = Scene(world)
  var last_frame: F64? = none, unspent = tick_seconds / 4.0
  loop {
    now = await Window.next_frame()

    // While the tab is hidden, one GPU can go and another come between two frames.
    if gpu_hunt.losses != lost_before { return }

    // Ticks are all the same length. A hidden tab gets no frames, so the gap is limited.
    seconds = if is_flight_going() { (now - (last_frame else now)) / 1000.0 } else { 0.0 }
    unspent = min(unspent + seconds, 6.25 * tick_seconds)
    last_frame = now
    graphics.resize_to_display(canvas, most_pixels: 3_000_000)
    canvas_box = box_of("canvas")
    stage = layout.stage_of(box_of(".stage"), canvas_box)
    while unspent >= tick_seconds {
      tick(edit world, edit scene, view_of(world, canvas, stage))
      unspent -= tick_seconds
    }

    view = view_of(world, canvas, stage)
    @last_view = view
    @message_room = layout.room_for_messages(view, stage, canvas_box)
    scene.draw(world, view, hints(world, view), canvas)
  }
}

fn box_of(selector: Str) -> Rect { page.rect(selector) else panic("it's always drawn") }

fn view_of(world: World, canvas: HTMLCanvasElement, stage: Stage) -> View {
  View.of(world, F32(max(canvas.width, 1)), F32(max(canvas.height, 1)), stage: stage)
}

fn hints(world: World, view: View) -> List<Mark> {
  var shown = List<Mark>()
  if @players.hand.aimed_at(view) is some(spot) { shown.push(marks.aim(spot)) }
  shown + advice.rings(world, view)
}

fn tick(edit world: World, edit scene: Scene, view: View) {
  touches = @players.next_touches(world, view)
  if @players.hand.is_touching() { advice.move_on(touches) }
  world.touch(touches)
  world.step()
  scene.step(world, touches)
  news = report.news(world)
  if world.ticks % ticks_per_report == 0 or news is not none { show_figures(world) }
  if news is some(item) { messages.announce(item) }
}

// A flight can be left at any moment, so its records are kept as soon as its figures are shown.
fn show_figures(world: World) {
  best.note(world, @players)
  @latest = Report.of(world)
}
