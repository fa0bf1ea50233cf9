// The latest forecast's four figures, and how each has moved since the forecast before.
import icons { Icon }
import ../desk
import ../forecast { Anchor, Forecast }
import ../words

pub view Outlook(forecast: Forecast) {
  <dl class="outlook">
    for anchor in Anchor.all { <Countdown anchor={anchor} forecast={forecast}/> }
    <WaterLevel forecast={forecast}/>
  </dl>
}

view Countdown(anchor: Anchor, forecast: Forecast) {
  at = forecast.time_of(anchor)
  moved = desk.previous_forecast.map(previous => at - previous.time_of(anchor)) else 0
  (icon, note) = match anchor {
    :daylight => (icons.sunset, "Sunset {desk.short_time(at)}")
    :wind => (icons.wind, "{desk.short_time(at)} to {desk.short_time(forecast.wind.latest)}")
    :water => (icons.waves, "{desk.short_time(at)} at the earliest")
  }

  <div class="anchor-{anchor.name}">
    <dt><Icon name={icon}/>{anchor.label}</dt>
    <dd class="figure">
      // "Ago" would say that the danger has passed, so it waits for the end of the range.
      if at <= desk.now < forecast.latest_time_of(anchor) {
        "any time now"
      } else {
        {words.countdown(at - desk.now)}
      }
    </dd>
    <dd class="note">{note}</dd>
    if moved != 0 {
      <dd class="shift" class.worse={moved < 0}>{words.time_shift(moved)}</dd>
    }
  </div>
}

view WaterLevel(forecast: Forecast) {
  height = forecast.highest_water()
  change = height - (desk.previous_forecast?.highest_water() else height)

  <div class="anchor-water">
    <dt><Icon name={icons.ruler}/>"Water may reach"</dt>
    <dd class="figure">"{height} m"</dd>
    if words.flooding(desk.watch.levels, height) is some(line) { <dd class="flooding">{line}</dd> }
    <dd class="note">"{forecast.highest_tide()} tide + {forecast.surge} surge"</dd>
    if change != 0 {
      <dd class="shift" class.worse={change > 0}>{words.height_shift(change)}</dd>
    }
  </div>
}
