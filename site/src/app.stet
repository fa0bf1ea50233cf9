// A storm duty checklist whose deadlines move with each new forecast.
import icons { Icon }
import widgets/dialog
import widgets/tabs
import widgets/toasts
import widgets/tooltips
import ./checklist
import ./desk
import ./views/board { Board }
import ./views/damaged { DamageAlerts }
import ./views/drill_bar { DrillBar }
import ./views/duty_list { DutyList }
import ./views/earlier_form { EarlierDialog }
import ./views/forecast_form { ForecastForm }
import ./views/forecast_list { ForecastList }
import ./views/forecast_sheet { ForecastSheet }
import ./views/in_force { StillInForce }
import ./views/level_list { LevelList }
import ./views/log { WatchLog }
import ./views/opening { opening }
import ./views/outlook { Outlook }
import ./views/timeline { Timeline }
import ./views/unsaved { FailedSaveAlert }
import ./views/watch_form { WatchForm }
import ./views/watch_menu { WatchMenu }
import ./drill
import ./shelf
import ./tides
import ./watch

// Nothing is erased until the forecaster has said yes.
claim before desk.delete_watch(_) { dialog.confirm returned true }
claim before shelf.delete(_, _) { dialog.confirm returned true }
claim never uses shelf.delete except [desk.delete_watch]
claim before desk.restart_drill() { dialog.confirm returned true }
claim before desk.remove_duty(_, _) { dialog.confirm returned true }
claim never uses watch.Watch.remove_duty except [desk.remove_duty]
claim before desk.remove_level(_, _) { dialog.confirm returned true }
claim never uses watch.Watch.remove_level except [desk.remove_level]

// No tick supersedes a bulletin that's under Next without a yes.
claim before desk.complete(_, pressed) {
  pressed.overtaken.is_empty() or dialog.confirm returned true
}

claim never uses watch.Watch.complete except [desk.complete, drill.Drill.new]

// Apart from the drill's own advisories, a forecast has to say which one it follows.
claim never uses watch.Watch.add_forecast except [
  watch.Watch.add_forecast_after,
  drill.Drill.advance_to,
]

// A tide table that may lack rows around the surge isn't saved without a yes.
claim before desk.add_forecast(_, entered) {
  not tides.has_long_gap(entered.tide_table.tides, entered.surge_peak)
    or dialog.confirm returned true
}

claim never uses watch.Watch.add_forecast_after except [desk.add_forecast]

// A stand-down can't be undone, so it waits for a yes too.
claim before desk.record_stand_down(_, _) { dialog.confirm returned true }
claim never uses watch.Watch.stand_down except [desk.record_stand_down]

// There's no other way to save, so a new handler can't go around what these claim.
claim never uses Storage.set except [
  desk.open,
  desk.add_watch,
  desk.delete_watch,
  desk.change,
  desk.skip_an_hour,
  desk.skip_to_next_advisory,
  desk.restart_drill,
]

table Pane  | title: Str {
  checklist | "Checklist"
  forecasts | "Forecasts"
  log       | "Log"
  duties    | "Duties"
}

var pane = Pane.checklist

// This form is about no watch, so unlike an `opening` it outlasts the one that's open.
var is_starting_watch = false

// This form is about the whole watch, so it closes only if that goes.
live entering = opening<()>(_ => true)

fn enter_forecast() { @entering.open(()) }

view Page() {
  // The count shows on the browser's tab, for when the forecaster is working in another.
  live due_now = checklist.in_section(desk.items, :now).size

  <div class="desk">
    <title>"{@due_now} due now · {desk.watch.storm}"</title>
    if desk.has_failed_to_save { <FailedSaveAlert/> }
    if desk.is_drill { <DrillBar on.start={@is_starting_watch = true}/> }
    <div class="storm dark">
      <Masthead/>
      if desk.forecast is some(forecast) {
        <Outlook forecast={forecast}/>
        <StillInForce forecast={forecast}/>
        <Timeline forecast={forecast}/>
      }
    </div>
    <main>
      <DamageAlerts/>
      <Panes/>
    </main>
    if @is_starting_watch { <WatchForm on.close={@is_starting_watch = false}/> }
    if @entering.subject is not none { <ForecastForm on.close={@entering.close()}/> }
    <EarlierDialog/>
    <ForecastSheet/>
    <dialog.ConfirmDialog/>
    <toasts.ToastList/>
    <tooltips.Tooltips/>
  </div>
}

view Masthead() {
  <header class="masthead">
    <span class="emblem"><Icon name={icons.tornado}/></span>
    <hgroup>
      <p>"Countdown to a Moving Storm"</p>
      <h1>
        {desk.watch.storm}
        if desk.forecast is some(forecast) { <span>" · {forecast.name}"</span> }
      </h1>
    </hgroup>
    <p class="clock">
      <strong>{desk.long_time(desk.now)}</strong>
      <small>{desk.zone_label}</small>
    </p>
    <WatchMenu on.start={@is_starting_watch = true}/>
    <button class.primary={not desk.is_drill} on.click={enter_forecast()}>
      <Icon name={icons.plus}/>"New forecast"
    </button>
  </header>
}

view Panes() {
  <tabs.Tabs
    id="panes"
    aria-label="Views"
    items={Pane.all}
    selected={@pane}
    on.select={@pane = value}
  >
    view label(choice) { {choice.title} }
  </tabs.Tabs>
  <tabs.Panel id="panes" class="pane">
    match @pane {
      :checklist => if desk.forecast is some(forecast) {
        <Board forecast={forecast}/>
      } else {
        <NoForecast/>
      }
      :forecasts => <ForecastList/>
      :log => <WatchLog/>
      :duties => {
        <LevelList/>
        // The key starts each watch's table on its first page, and in its usual order.
        <DutyList key={desk.open_id}/>
      }
    }
  </tabs.Panel>
}

view NoForecast() {
  <div class="empty">
    <Icon name={icons.radar}/>
    <h2>"No forecast yet"</h2>
    <p>"Enter the latest forecast and a tide table, and each duty will get its deadline."</p>
    <button on.click={enter_forecast()}>"Enter the first forecast"</button>
  </div>
}
