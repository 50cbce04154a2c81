// The figures and buttons that lie over the foreground hedge.
import icons { Icon }
import ./best
import ./controls
import ./game
import ./report { Report }
import ./rules/heat { Account }
import ./today

pub view Panel(latest: Report) {
  <footer class="panel">
    <Figures latest={latest}/>
    <HeatAccount account={latest.heat}/>
    <div class="row controls">
      <button
        class="ghost"
        aria-pressed={controls.is_watching}
        data-tip="Let the helper play"
        on.click={controls.toggle_helper()}
      >
        <Icon name={icons.eye}/>"Watch"
      </button>
      <button
        class="ghost icon"
        aria-label="Pause"
        data-tip="Pause"
        aria-pressed={game.is_paused}
        on.click={game.toggle_pause()}
      >
        <Icon name={if game.is_paused { icons.play } else { icons.pause }}/>
      </button>
      <button
        class="ghost icon"
        aria-label="Try again"
        data-tip="Try again"
        on.click={game.try_again()}
      >
        <Icon name={icons.rotate_ccw}/>
      </button>
      <button
        class="ghost icon"
        aria-label="New morning"
        data-tip="New morning"
        on.click={game.start_in_new_country()}
      >
        <Icon name={icons.sunrise}/>
      </button>
      <button
        class="ghost icon"
        aria-label="Weather"
        data-tip="Weather"
        on.click={game.show_choice(true)}
      >
        <Icon name={icons.cloud_sun}/>
      </button>
      <button
        class="ghost icon"
        aria-label="How to play"
        data-tip="How to play"
        on.click={game.show_help(true)}
      >
        <Icon name={icons.info}/>
      </button>
    </div>
  </footer>
}

view Figures(latest: Report) {
  live farthest = best.of(today.weather).meters

  <dl class="figures">
    <div class="time">
      <dt>
        <progress aria-label="From morning to dusk" max="100" value={latest.day_percent}></progress>
      </dt>
      <dd>{latest.clock}</dd>
    </div>
    <div class="height trend-{latest.trend.name}">
      <dt>{latest.trend.label}</dt>
      <dd>"{latest.meters_up} m"</dd>
    </div>
    <div class="flown">
      <dt>
        if @farthest > 0 { "Flown (best {report.distance(@farthest)})" } else { "Flown" }
      </dt>
      <dd>{report.distance(latest.meters_flown)}</dd>
    </div>
  </dl>
}

// The rule about heat, written out as a sum.
view HeatAccount(account: Account) {
  <dl class="heat" aria-label="Where the sun's heat is">
    <div><dt>"Sun's heat"</dt><dd>{account.sun.with_commas()}</dd></div>
    <div><dt>"Soil"</dt><dd>{account.soil.with_commas()}</dd></div>
    <div><dt>"Pools"</dt><dd>{account.pools.with_commas()}</dd></div>
    <div><dt>"Air"</dt><dd>{account.air.with_commas()}</dd></div>
    <div><dt>"Sky"</dt><dd>{account.sky.with_commas()}</dd></div>
  </dl>
}
