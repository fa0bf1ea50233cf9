// The dialog that records a duty as done at an earlier time, and the button that opens it.
import widgets/dialog
import ../checklist { Item }
import ../desk
import ../forecast { Forecast }
import ../local_time
import ../tick { Refusal, Tick }
import ../units { Minute }
import ./complaint { Complaint }
import ./opening { opening }
import ./tick_question { ask_and_complete }

// The duty whose form is open. It's kept outside the row, which may move meanwhile.
live chosen = opening<Int>(id => desk.items.any(item => item.id == id))

pub view EarlierButton(item: Item) {
  <button
    class="small ghost quiet"
    aria-label="Done earlier: {item.duty.title}"
    on.click={@chosen.open(item.id)}
  >
    "Done earlier…"
  </button>
}

pub view EarlierDialog() {
  item = desk.items.first_where(item => item.id == @chosen.subject) else return

  <EarlierForm item={item} on.close={@chosen.close()}/>
}

view EarlierForm(item: Item, on.close) {
  var opened_at = desk.now
  var typed = local_time.write_field(@opened_at, desk.watch.zone)
  var complaint = ""

  // In an hour that the clocks repeat, reading the starting time back could give the wrong round.
  live done_at: Minute? = if @typed == local_time.write_field(@opened_at, desk.watch.zone) {
    @opened_at
  } else {
    local_time.read_field(@typed, desk.watch.zone)
  }

  action save() {
    skip if running

    at = @done_at else {
      @complaint = "Enter the date and the time at which it was done."
      return
    }

    pressed = Tick.earlier(desk.watch, item.id, desk.now, at) catch refusal {
      @complaint = explain(refusal)
      return
    }

    if await ask_and_complete(desk.open_id, item.duty.title, pressed) { await on.close() }
  }

  <dialog.AlertDialog aria-label="Done earlier" on.close={on.close()}>
    <h2>{item.duty.title}</h2>
    <p class="muted">"Up to 24 hours ago, on the station's clocks, in {desk.zone_label}."</p>
    // A half-blank time gets the form's own sentence, and not the browser's.
    <form novalidate on.submit={save()} on.input={@complaint = ""}>
      <label>"Done at" <input type="datetime-local" value={edit @typed}/></label>
      <Complaint text={@complaint}/>
      if @complaint.is_empty() and @done_at is some(at) {
        <OlderForecast duty_id={item.id} done_at={at}/>
      }
      <footer>
        <button type="button" class="ghost" on.click={on.close()}>"Cancel"</button>
        <button class="primary">"Save"</button>
      </footer>
    </form>
  </dialog.AlertDialog>
}

fn explain(refusal: Refusal) -> Text {
  match refusal {
    :not_yet => "That time hasn't come yet. It's now {desk.long_time(desk.now)}."
    :too_long_ago => "That's more than 24 hours ago. It's now {desk.long_time(desk.now)}."
    :before_any_forecast =>
      "That's before this watch's first forecast was entered, so there's none to record it under."
    :already_done => "This duty is already under Done."
    :no_later_forecast => "It was already done under the forecast of that time, or a later one. To count again, it has to be done under a newer forecast."
  }
}

// An older forecast can leave a briefing under Now, which would otherwise look like a failed save.
view OlderForecast(duty_id: Int, done_at: Minute) {
  forecast = older_forecast(duty_id, done_at) else return

  <p class="alert" role="status">
    "This will be recorded under {forecast.name}, which was the latest forecast at that time."
  </p>
}

fn older_forecast(duty_id: Int, done_at: Minute) -> Forecast? {
  if desk.forecast is none { return none }
  pressed = Tick.earlier(desk.watch, duty_id, desk.now, done_at) catch _ { return none }
  if pressed.forecast_index == desk.watch.forecasts.size - 1 { return none }
  desk.watch.forecasts[pressed.forecast_index]
}
