// The day that's being played, and the address that names it. An address such as
// /?country=11&weather=hazy chooses the first day, and from then on the address follows the day.
import browser
import router
import ./sim/weather { Weather }

// `country` is the seed that the land is laid out from.
pub var country = router.query("country")?.to_int() else any_country()
pub var weather = Weather.from_name(router.query("weather") else "") else :fair

fn any_country() -> Int { Random.below(1_000_000) }

pub fn draw_country() { @country = any_country() }

pub fn set_weather(chosen: Weather) { @weather = chosen }

task keep_address {
  restart on @country, @weather

  router.replace("/?country={@country}&weather={@weather.name}")
}
