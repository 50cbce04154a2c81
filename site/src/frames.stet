// The loop that steps the world 60 times a second, and draws it on each frame.
import browser
import ./advice
import ./best
import ./controls
import ./draw/marks { Mark }
import ./draw/scene { Scene }
import ./draw/view { View }
import ./game
import ./gpu_hunt
import ./messages
import ./pace { Pace }
import ./report { Report }
import ./screen { Screen }
import ./sim/world { World }
import ./today

// The figures are brought up to date this often, which is as fast as anyone can read them.
const ticks_per_report = 12

pub var latest_report: Report? = none

var mounted_canvas: HTMLCanvasElement? = none

pub fn draw_on(canvas: HTMLCanvasElement) { @mounted_canvas = canvas }

// The world isn't on the GPU, so if that's lost the flight waits, and only the Scene is made again.
task play {
  run while @mounted_canvas is some(canvas)
  restart on game.new_mornings

  var world = World(today.country, weather: today.weather)
  controls.begin_morning()
  show_figures(world)
  loop {
    _ = await Window.next_frame()
    if gpu_hunt.has_gpu == true { await play_while_there_is_a_gpu(edit world, canvas) }
  }
}

fn play_while_there_is_a_gpu(edit world: World, canvas: HTMLCanvasElement) {
  losses_before = gpu_hunt.losses
  var scene = Scene(world), pace = Pace()
  loop {
    now = await Window.next_frame()

    // While the tab is hidden, one GPU can go and another come between two frames.
    if gpu_hunt.losses != losses_before { return }

    screen = Screen.fit(canvas)
    for _ in 0..pace.ticks_due(now, game.is_flight_going()) {
      tick(edit world, edit scene, screen.view_of(world))
    }

    draw(world, scene, screen, canvas)
  }
}

fn tick(edit world: World, edit scene: Scene, view: View) {
  touches = controls.next_touches(world, view)
  if controls.players.hand.is_touching() { advice.move_on(touches) }
  world.touch(touches)
  world.step()
  scene.step(world, touches)

  news = report.news(world)
  if world.ticks % ticks_per_report == 0 or news is not none { show_figures(world) }
  if news is some(item) { messages.announce(item) }
}

// A flight can be left at any moment, so its records are kept as soon as its figures are shown.
fn show_figures(world: World) {
  best.note(world, controls.players)
  @latest_report = Report.of(world)
}

fn draw(world: World, scene: Scene, screen: Screen, canvas: HTMLCanvasElement) {
  view = screen.view_of(world)
  controls.note_view(view)
  messages.move_to(screen.room_for_messages(view))

  var hints = List<Mark>()
  if controls.players.hand.aimed_at(view) is some(spot) { hints.push(marks.aim(spot)) }
  scene.draw(world, view, hints + advice.rings(world, view), canvas)
}
