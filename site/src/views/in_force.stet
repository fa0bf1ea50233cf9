// The notice that a level has outlasted its water, and the button that stands it down.
import widgets/dialog
import ../desk
import ../forecast { Forecast }
import ../stand_down { PendingStandDown }
import ../words

// This is outside the view, since another tab may take the notice away while the question is open.
action ask_to_stand_down(watch_id: Text, forecast_name: Text) {
  skip if running

  pressed = PendingStandDown(desk.watch, desk.now)
  effect: Text = if pressed.released.is_empty() {
    "No duty will go on standby."
  } else {
    "This will put on standby: {pressed.released.map(it => it.duty.title).join(", ")}."
  }

  if await dialog.confirm(
    "Stand down?",
    detail: "{effect} Forecasts before {forecast_name} will no longer put a level in force. This can't be undone.",
    accept: "Yes, stand down",
    is_destructive: true,
  ) {
    desk.record_stand_down(watch_id, pressed)
  }
}

pub view StillInForce(forecast: Forecast) {
  level = desk.watch.still_in_force(forecast) else return

  <div class="alert warning in-force">
    <strong>{words.still_in_force(level)}</strong>
    <button class="small" on.click={ask_to_stand_down(desk.open_id, forecast.name)}>
      "Stand down"
    </button>
  </div>
}
