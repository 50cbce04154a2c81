// The records, which the browser keeps.
import storage
import ./players { Players }
import ./records { Record, Records }
import ./sim/weather { Weather }
import ./sim/world { World }

live saved = storage.slot("records", Records {})

// All that the page kept when every day was fair. It's only read now.
live old_meters = storage.slot("best_meters", 0)

pub fn of(weather: Weather) -> Record {
  record = @saved.value.of(weather)
  if weather == :fair {
    Record { ..record, meters: max(record.meters, @old_meters.value) }
  } else {
    record
  }
}

// Most calls have nothing new to save.
pub fn note(world: World, players: Players) {
  var noted = copy @saved.value
  noted.note(world, players)
  if noted != @saved.value { @saved.change(it => it.note(world, players)) }
}
