// The choice of weather.
import icons { Icon }
import widgets/dialog
import ./best
import ./game
import ./sim/weather { Weather }
import ./today

table how_to_fly(weather: Weather) -> Str {
  :fair   => "Tap full pools a little ahead of the glider, and ride them high."
  :cloudy => "Drag gaps open over dark fields, where the fierce sun fills pools fast."
  :hazy   => "Nothing rises past the lid at 120 m, so fly low, from pool to pool."
}

pub view Choice() {
  <dialog.Dialog aria-label="Choose the weather" class="choice" on.close={game.show_choice(false)}>
    <header class="row">
      <h2>"Choose the weather"</h2>
      <button class="ghost icon end" aria-label="Close" on.click={game.show_choice(false)}>
        <Icon name={icons.x}/>
      </button>
    </header>
    for weather in Weather.all {
      record = best.of(weather)
      <button
        class="plain weather weather-{weather.name}"
        aria-labelledby="name-{weather.name}"
        aria-describedby="about-{weather.name}"
        aria-current={if weather == today.weather { "true" }}
        autofocus={weather == today.weather}
        on.click={game.choose_weather(weather)}
      >
        <span class="swatch">
          <Icon
            name={match weather {
              :fair => icons.sun
              :cloudy => icons.cloud_sun
              :hazy => icons.haze
            }}
          />
        </span>
        <strong id="name-{weather.name}">{weather.label}</strong>
        <span class="about" id="about-{weather.name}">
          <small>{how_to_fly(weather)}</small>
          <small class="record">{record.words()}</small>
          if record.has_star {
            <span class="star" role="img" aria-label="Star: won at dusk">"★"</span>
          }
        </span>
      </button>
    }
  </dialog.Dialog>
}
