// A storm duty checklist whose deadlines move with each new forecast.
import icons { Icon }
import widgets/dialog
import ./desk
import ./views/board { Board }
import ./views/drill_bar { DrillBar }

view Page() {
  <div class="desk">
    <Masthead/>
    <DrillBar/>
    <main>
      if desk.forecast is some(forecast) { <Board forecast={forecast}/> }
    </main>
    <dialog.ConfirmDialog/>
  </div>
}

view Masthead() {
  <header class="masthead dark">
    <span class="emblem"><Icon name={icons.tornado}/></span>
    <hgroup>
      <p>"Countdown to a Moving Storm"</p>
      <h1>{desk.watch.storm}</h1>
    </hgroup>
    <p class="clock">
      <strong>{desk.long_time(desk.now)}</strong>
      <small>{desk.watch.zone.replace("_", " ")}</small>
    </p>
  </header>
}
