// A forecast in full, exactly as it was entered.
import fields
import extra/data_table
import widgets/dialog
import ../desk
import ../forecast { Forecast }
import ../local_time
import ../units { Meters, Window }
import ./opening { opening }

data TideRow { time: Text, turn: Text, height: Meters }
pub TideRow is fields.Fields

// The position of the forecast that's being looked at.
live shown = opening<Size>(index => index < desk.watch.forecasts.size)

pub view ForecastLink(index: Size) {
  forecast = desk.watch.forecasts.get(index) else return

  <button class="link" on.click={@shown.open(index)}>{forecast.name}</button>
}

pub view ForecastSheet() {
  index = @shown.subject else return
  forecast = desk.watch.forecasts[index]

  <dialog.Sheet side={:right} aria-label={forecast.name} on.close={@shown.close()}>
    <header class="row">
      <h2>{forecast.name}</h2>
      <button class="ghost end" on.click={@shown.close()}>"Close"</button>
    </header>
    <dl class="facts">
      <dt>"Entered"</dt><dd>{desk.long_time(forecast.entered_at)}</dd>
      <dt>"Wind arrives"</dt><dd>{window_text(forecast.wind)}</dd>
      <dt>"Surge peaks"</dt><dd>{window_text(forecast.surge_peak)}</dd>
      <dt>"Surge"</dt><dd>"{forecast.surge} m above the tide"</dd>
      <dt>"Daylight"</dt>
      <dd>"{clock_text(forecast.sun.rise)} to {clock_text(forecast.sun.set)}"</dd>
      <dt>"Highest water"</dt>
      <dd>"{forecast.highest_water()} m, from {desk.long_time(forecast.time_of(:water))}"</dd>
    </dl>
    <Tides forecast={forecast}/>
  </dialog.Sheet>
}

view Tides(forecast: Forecast) {
  live rows = forecast.tide_table.tides.map(tide => TideRow {
    time: desk.long_time(tide.at),
    turn: tide.turn.name,
    height: tide.height,
  })

  live columns = [
    data_table.column("time", "Time", sortable: false, width: 160),
    data_table.column("turn", "Tide", sortable: false, width: 70),
    data_table.column("height", "Meters", sortable: false, width: 80, numeric: true),
  ]
  live tides = data_table.table(@rows, row => "{row.time} {row.turn}", @columns, is_paged: false)

  <data_table.Table table={@tides} label="Tide table" cards={false} style.max-height="62vh"/>
}

fn window_text(window: Window) -> Text {
  "{desk.long_time(window.earliest)} to {desk.long_time(window.latest)}"
}

fn clock_text(at: Int) -> Text { local_time.clock(at, desk.watch.zone) }
