// The farthest that the player has flown without the helper, which the browser keeps.
import storage

live saved = storage.slot("best_meters", 0)
pub live meters = @saved.value

pub fn note_distance(flown: Int) {
  if flown > @meters { @saved.change(it => it = max(it, flown)) }
}
