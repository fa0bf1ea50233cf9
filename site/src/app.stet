// A storm duty checklist whose deadlines move with each new forecast.
import icons { Icon }
import widgets/dialog
import widgets/tooltips
import ./desk
import ./views/board { Board }
import ./views/drill_bar { DrillBar }
import ./views/forecast_form { ForecastForm }
import ./views/outlook { Outlook }
import ./views/timeline { Timeline }

var is_entering_forecast = false

view Page() {
  <div class="desk">
    <DrillBar/>
    <div class="storm dark">
      <Masthead/>
      if desk.forecast is some(forecast) {
        <Outlook forecast={forecast}/>
        <Timeline forecast={forecast}/>
      }
    </div>
    <main>
      if desk.forecast is some(forecast) { <Board forecast={forecast}/> }
    </main>
    if @is_entering_forecast { <ForecastForm on.close={@is_entering_forecast = false}/> }
    <dialog.ConfirmDialog/>
    <tooltips.Tooltips/>
  </div>
}

view Masthead() {
  <header class="masthead">
    <span class="emblem"><Icon name={icons.tornado}/></span>
    <hgroup>
      <p>"Countdown to a Moving Storm"</p>
      <h1>
        {desk.watch.storm}
        if desk.forecast is some(forecast) { <span>" · {forecast.name}"</span> }
      </h1>
    </hgroup>
    <p class="clock">
      <strong>{desk.long_time(desk.now)}</strong>
      <small>{desk.watch.zone.replace("_", " ")}</small>
    </p>
    <button class="primary" on.click={@is_entering_forecast = true}>
      <Icon name={icons.plus}/>"New forecast"
    </button>
  </header>
}
