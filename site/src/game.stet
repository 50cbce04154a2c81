// The page's state: whether the flight is going, and when a new morning begins.
import ./gpu_hunt
import ./messages
import ./sim/weather { Weather }
import ./today

pub var is_paused = false
pub var shows_help = false
pub var shows_choice = false

// The loop in frames.stet makes a new world whenever this changes, even for the same day.
pub var new_mornings = 0

// Whether the world is taking its ticks.
pub fn is_flight_going() -> Bool {
  not @is_paused and not @shows_help and not @shows_choice and gpu_hunt.has_gpu == true
}

pub fn toggle_pause() { @is_paused = not @is_paused }

pub fn show_help(is_shown: Bool) { @shows_help = is_shown }

pub fn show_choice(is_shown: Bool) { @shows_choice = is_shown }

pub fn try_again() { begin_morning() }

pub fn start_in_new_country() {
  today.draw_country()
  begin_morning()
}

pub fn choose_weather(chosen: Weather) {
  today.set_weather(chosen)
  @shows_choice = false
  begin_morning()
}

// Every morning but the page's first begins here.
fn begin_morning() {
  @new_mornings += 1
  @is_paused = false
  messages.clear()
}
