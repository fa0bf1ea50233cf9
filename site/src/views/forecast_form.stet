// The dialog in which a new forecast and its tide table are entered.
import uploads
import widgets/dialog
import ../checklist
import ../desk
import ../draft { Draft, DraftWindow }
import ../forecast { Forecast }
import ../tides { longest_usual_gap }
import ../units { hour }
import ../words
import ./complaint { Complaint }
import ./newer_forecast { newer_forecast_guard }
import ./unsaved { AskBeforeLeaving, may_discard }

pub view ForecastForm(on.close) {
  var untouched = Draft.after(desk.forecast, desk.watch.zone)
  var typed = Draft.after(desk.forecast, desk.watch.zone)
  var complaint = ""
  live is_edited = not @typed.looks_like(@untouched, desk.watch.zone)
  live sun = @typed.sun_fields(desk.watch.zone)
  live guard = newer_forecast_guard(on.warn: show_warning(value))

  action save(watch_id: Text) {
    skip if running

    forecast = @typed.finish(desk.watch.forecasts, desk.watch.zone, desk.now) catch problem {
      @complaint = problem.message
      return
    }

    // While the question waits, the clock moves on, and another tab may delete the watch.
    if not await accept_gaps(forecast) or desk.open_id != watch_id { return }
    if @guard.add(Forecast { ..forecast, entered_at: desk.now }) { await on.close() }
  }

  fn show_warning(warning: Str) {
    @complaint = warning
    Window.scroll_into_view("forecast-complaint")
  }

  action cancel() {
    skip if running

    if @is_edited and not await may_discard("forecast") { return }
    await on.close()
  }

  action load_tides(file: File) {
    restart if running

    if await Files.read_text(file) is some(text) {
      @typed.tides = text
    } else {
      @complaint = "That file isn't plain text. Save the table as CSV, and try again."
    }
  }

  if @is_edited { <AskBeforeLeaving/> }
  <dialog.AlertDialog class="roomy" aria-label="Enter a forecast" on.close={cancel()}>
    <h2>"Enter a forecast"</h2>
    <p class="muted">"Times are on the station's clocks, in {desk.zone_label}."</p>
    <form on.submit={save(desk.open_id)} on.input={@complaint = ""}>
      <div class="pair">
        <label>"Name" <input value={edit @typed.name}/></label>
        <label>
          "Surge above the tide, in meters" <input inputmode="decimal" value={edit @typed.surge}/>
        </label>
      </div>
      <WindowFields subject="wind" window={edit @typed.wind}/>
      <WindowFields subject="surge peak" window={edit @typed.surge_peak}/>
      <div class="pair">
        <label>
          "Tide table"
          <textarea
            class="tide-text"
            aria-label="Tide table"
            spellcheck="false"
            placeholder="2026-09-14 09:33 1.48 H"
            value={edit @typed.tides}
          ></textarea>
          <small>"A line per tide: date, time, meters, H or L."</small>
        </label>
        <div class="stack">
          <label>
            "Sunrise"
            <input type="time" value={@sun.sunrise} on.input={@typed.sun.sunrise = value}/>
          </label>
          <label>
            "Sunset"
            <input
              type="time"
              aria-label="Sunset"
              value={@sun.sunset}
              on.input={@typed.sun.sunset = value}
            />
            <small>"The last one before the earliest wind."</small>
          </label>
          <uploads.FileButton
            accept=".csv,.txt"
            multiple={false}
            on.files={for file in value { load_tides(file) }}
          >
            "Load tides from a file"
          </uploads.FileButton>
        </div>
      </div>
      <Complaint id="forecast-complaint" text={@complaint}/>
      if @complaint.is_empty() { <Preview typed={@typed}/> }
      <footer>
        <button type="button" class="ghost" on.click={cancel()}>"Cancel"</button>
        // A click, which Enter makes too, comes before the browser's own complaints.
        <button
          class="primary"
          on.click={if not @guard.admit_press(event.click_count) { event.prevent_default() }}
        >
          "Save forecast"
        </button>
      </footer>
    </form>
  </dialog.AlertDialog>
}

// Returns false if the tide table has a long gap at the surge, and the answer was no.
fn accept_gaps(forecast: Forecast) -> Bool {
  gaps = forecast.tide_table.long_gaps(forecast.surge_peak)
  spans = gaps.map(
    ((before, after)) => "between {desk.short_time(before.at)} and {desk.short_time(after.at)}"
  )

  gaps.is_empty()
    or await dialog.confirm(
      "Is the tide table complete?",
      detail: "The table has no tide {spans.join(", or ")}. That's more than {longest_usual_gap / hour} hours, so rows may be missing, and the water may be higher than it says.",
      accept: "Save anyway",
      decline: "Keep editing",
      is_destructive: true,
    )
}

// A forecast can't be edited once it's saved, so its effect is shown first, where a slip stands
// out.
view Preview(typed: Draft) {
  forecast = finished(typed) else return

  <p class="alert preview">
    "The water may reach {forecast.highest_water()} m from {desk.long_time(forecast.time_of(:water))}. "
    "Saving leaves {words.tally(checklist.items(desk.watch, forecast, desk.now))}."
  </p>
}

fn finished(typed: Draft) -> Forecast? {
  typed.finish(desk.watch.forecasts, desk.watch.zone, desk.now) catch _ { return none }
}

view WindowFields(subject: Str, edit window: DraftWindow) {
  <div class="pair">
    <label>"Earliest {subject}" <input type="datetime-local" value={edit @window.earliest}/></label>
    <label>"Latest {subject}" <input type="datetime-local" value={edit @window.latest}/></label>
  </div>
}
