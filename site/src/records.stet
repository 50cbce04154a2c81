// What the player has achieved in each weather, and what a flight adds to that.
import json { Json }
import ./players { Players }
import ./report
import ./sim/weather { Weather }
import ./sim/world { World }

// The longest flight and the farthest, which needn't be the same one.
pub data Record { seconds: Int = 0, meters: Int = 0, has_star: Bool = false }
Record is Json

pub data Records { fair: Record = Record {}, cloudy: Record = Record {}, hazy: Record = Record {} }
pub Records is Json

pub fn Records.of(self, weather: Weather) -> edit Record {
  match weather {
    :fair => @fair
    :cloudy => @cloudy
    :hazy => @hazy
  }
}

// Counts this world's flight, as far as it has gone.
pub fn Records.note(edit self, world: World, players: Players) {
  // A flight earns nothing in another weather, and nothing at all once it has had help.
  claim world.weather == :fair or identical(@fair, old @fair)
  claim world.weather == :cloudy or identical(@cloudy, old @cloudy)
  claim world.weather == :hazy or identical(@hazy, old @hazy)
  claim players.is_unaided(world.flight) or identical(self, old self)

  // No record ever falls, and no star is ever taken away.
  claim every weather: Weather {
    (was, now) = ((old self).of(weather), @of(weather))
    now.seconds >= was.seconds and now.meters >= was.meters and (now.has_star or not was.has_star)
  }

  // An unaided flight's time and distance both count, and it earns the star just by winning.
  claim if players.is_unaided(world.flight) {
    (was, now) = ((old self).of(world.weather), @of(world.weather))
    now.seconds == max(was.seconds, world.flight.seconds_aloft(world.ticks))
      and now.meters == max(was.meters, world.flight.meters_flown())
      and now.has_star == (was.has_star or report.news(world) is some(:dusk(_)))
  }

  if not players.is_unaided(world.flight) { return }
  edit record = @of(world.weather)
  record.seconds = max(record.seconds, world.flight.seconds_aloft(world.ticks))
  record.meters = max(record.meters, world.flight.meters_flown())
  if report.news(world) is some(:dusk(_)) { record.has_star = true }
}

// A distance from before there were weathers has no time to go with it.
pub fn Record.words(self) -> Text {
  var parts = List<Text>()
  if @seconds > 0 { parts.push("Longest {duration(@seconds)}") }
  if @meters > 0 { parts.push("Farthest {report.distance(@meters)}") }
  if parts.is_empty() { "Not flown yet" } else { parts.join(" · ") }
}

fn duration(seconds: Int) -> Text {
  if seconds < 60 { "{seconds} s" } else { "{seconds / 60} min {seconds % 60} s" }
}
