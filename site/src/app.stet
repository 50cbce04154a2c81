// The page: a canvas that fills the window, with the panel over it.
import browser
import shading { Vec2, vec2 }
import widgets/shortcuts
import widgets/toasts
import widgets/tooltips
import ./advice { Advice }
import ./choice { Choice }
import ./commands { Help }
import ./controls
import ./draw/view { widest_for_stage, widest_for_window }
import ./frames
import ./game
import ./gpu_hunt
import ./hand { Hand }
import ./messages
import ./panel { Panel }
import ./today

// Every press begins in one of these two, whose claims say when it may.
claim never uses Hand.put_down except [controls.put_down]
claim never uses Hand.tap_at_aim except [controls.tap_at_aim]

// A plain toast can't be taken back, so every message waits in the action that a new morning stops.
claim never uses toasts.show
claim never uses toasts.show_with_button except [messages.announce]

fn press(event: PointerEvent) {
  // Another button may open a menu, and then the page never hears that it was let go.
  if event.button != 0 { return }
  controls.put_down(event.id, point_of(event))
}

fn point_of(event: PointerEvent) -> Vec2 {
  vec2(F32(event.x / max(event.width, 1.0)), F32(event.y / max(event.height, 1.0)))
}

view Page() {
  var keys = shortcuts.Listener()

  <main
    class="dark"
    style.--widest-for-window="{widest_for_window}vh"
    style.--widest-for-stage="{F64(widest_for_stage) / 100.0}"
    style.--room-left="{messages.room.x}px"
    style.--room-top="{messages.room.y}px"
    style.--room-width="{messages.room.width}px"
    style.--room-height="{messages.room.height}px"
    on.keydown={if @keys.press(event, commands.all) is some(id) { commands.run(id, event.repeat) }}
    on.keyup={commands.release(event.key)}
  >
    <canvas
      role="img"
      aria-label="A paper glider crossing fields, ponds and villages, from which warm air rises in plumes."
      on.mount={frames.draw_on(element)}
      on.pointerdown={press(event)}
      on.pointermove={controls.drag(event.id, point_of(event))}
      on.pointerup={controls.lift(event.id)}
      on.pointercancel={controls.lift(event.id)}
    ></canvas>
    <div class="stage"></div>
    <p class="day">"Country {today.country} · {today.weather.label}"</p>
    if gpu_hunt.has_gpu == false {
      <p class="notice">"This page needs a browser with WebGPU."</p>
    } else if frames.latest_report is some(latest) {
      <Advice/>
      <Panel latest={latest}/>
    }
    if game.shows_help { <Help/> }
    if game.shows_choice { <Choice/> }
    <toasts.ToastList/>
    <tooltips.Tooltips/>
  </main>
}
