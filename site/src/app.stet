// The page: a canvas that fills the window, with the panel over it.
import browser
import shading { Vec2, vec2 }
import widgets/shortcuts
import widgets/toasts
import widgets/tooltips
import ./commands { Help }
import ./game
import ./panel { Panel }

fn point_of(event: PointerEvent) -> Vec2 {
  vec2(F32(event.x / max(event.width, 1.0)), F32(event.y / max(event.height, 1.0)))
}

view Page() {
  var keys = shortcuts.Listener()

  <main
    class="dark"
    on.keydown={if @keys.press(event, commands.all) is some(id) { commands.run(id) }}
  >
    <canvas
      role="img"
      aria-label="A paper glider crossing fields, ponds and villages, from which warm air rises in plumes."
      on.mount={game.draw_on(element)}
      on.pointerdown={game.press(point_of(event))}
      on.pointermove={game.drag(point_of(event))}
      on.pointerup={game.lift()}
      on.pointercancel={game.lift()}
    ></canvas>
    if game.has_gpu == false {
      <p class="notice">"This page needs a browser with WebGPU."</p>
    } else if game.latest is some(latest) {
      <Advice/>
      <Panel latest={latest}/>
    }
    if game.shows_help { <Help/> }
    <toasts.ToastList/>
    <tooltips.Tooltips/>
  </main>
}

view Advice() {
  if game.lesson == :finished or game.stand_in is not none { return }
  <hgroup class="advice">
    if game.lesson == :nudging { <h1>"Never Quite Landing"</h1> }
    <p role="status">{game.lesson.words}</p>
  </hgroup>
}
