// The keyboard's commands, and the help that lists them.
import widgets/dialog
import widgets/shortcuts { Command }
import ./controls
import ./game

pub type Action =
  | aim_left
  | aim_right
  | nudge
  | shade
  | helper
  | pause
  | try_again
  | new_morning
  | weather
  | help

pub const all: List<Command<Action>> = [
  Command { id: :aim_left, label: "Aim farther back", keys: "left" },
  Command { id: :aim_right, label: "Aim farther ahead", keys: "right" },
  Command { id: :nudge, label: "Nudge the pool", keys: "down" },
  Command { id: :shade, label: "Bring the nearest cloud", keys: "up" },
  Command { id: :helper, label: "Let the helper play", keys: "h" },
  Command { id: :pause, label: "Pause", keys: "p" },
  Command { id: :try_again, label: "Try again", keys: "r" },
  Command { id: :new_morning, label: "New morning", keys: "n" },
  Command { id: :weather, label: "Choose the weather", keys: "w" },
  Command { id: :help, label: "How to play", keys: "?" },
]

// A key that's held goes on aiming or touching, but only switches something once.
pub fn run(id: Action, is_repeat: Bool) {
  if is_repeat and id is not (:aim_left | :aim_right | :nudge | :shade) { return }
  match id {
    :aim_left => controls.move_aim(-1)
    :aim_right => controls.move_aim(1)
    :nudge => controls.tap_at_aim(:fields, is_repeat)
    :shade => controls.tap_at_aim(:sky, is_repeat)
    :helper => controls.toggle_helper()
    :pause => game.toggle_pause()
    :try_again => game.try_again()
    :new_morning => game.start_in_new_country()
    :weather => game.show_choice(true)
    :help => game.show_help(true)
  }
}

pub fn release(key: Str) {
  if key == "ArrowDown" { controls.release_key(:fields) }
  if key == "ArrowUp" { controls.release_key(:sky) }
}

pub view Help() {
  <dialog.Dialog aria-label="How to play" class="help" on.close={game.show_help(false)}>
    <h2 tabindex="-1" autofocus>"Never Quite Landing"</h2>
    <p>
      "Keep one paper glider aloft from morning to dusk. You can't touch it, but only the ground and its sunlight."
    </p>
    <ul>
      <li>
        <strong>"Sun fills the pools. "</strong>
        "Roofs and plowed fields are quick, and meadows are slow. Woods and ponds save their warmth for the evening: from 17:00 until dusk a warm mist lies on them, and a tap sends up a full plume however thin the pool looks, or less where the mist is thin. One with no mist has little or no warmth left to give."
      </li>
      <li>
        <strong>"Tap a pool to send it up. "</strong>
        "The fuller it is, the stronger its plume. The higher the glider is, the sooner you need to tap. Air sinks beside every plume."
      </li>
      <li>
        <strong>"Drag the clouds. "</strong>
        "A full pool trembles and breaks loose by itself, unless it's in shade. Uncover the dark fields ahead, and shade those that would go too soon."
      </li>
      <li>
        <strong>"Choose the weather. "</strong>
        "Fair has an open sky. Cloudy shades most of the ground, so open gaps over dark fields, which its fierce sun fills fast. Hazy has a lid at 120 m that no air crosses, so fly low, from pool to pool."
      </li>
      <li>
        <strong>"Try again. "</strong>
        "That begins the same morning once more, and New morning draws another country in the same weather. The page's address names the day, so a link opens it too."
      </li>
      <li>
        <strong>"Earn the stars. "</strong>
        "Each weather keeps your longest flight and your farthest, and gets a star when you reach dusk with a glider that was thrown before 9:00, or on an earlier day. They're shown under Weather. Nothing counts that's flown with the helper."
      </li>
    </ul>
    <shortcuts.Sheet commands={all}/>
    <footer>
      <button class="primary" on.click={game.show_help(false)}>"Back to the sky"</button>
    </footer>
  </dialog.Dialog>
}
