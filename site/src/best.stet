// The farthest that the player has flown without the helper, which the browser keeps.
import storage

live saved = storage.slot("best_meters", 0)
pub live meters = @saved.value

var was_helped = false

pub fn note_new_flight() { @was_helped = false }

pub fn note_help() { @was_helped = true }

pub fn note_distance(flown: Int) {
  if not @was_helped and flown > @meters { @saved.change(it => it = max(it, flown)) }
}
