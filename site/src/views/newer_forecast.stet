// The rule that a form never replaces a newer forecast without naming it first.
import ../desk
import ../forecast { Forecast }

// A form asks twice: when Save is pressed, so that the warning comes ahead of any other complaint,
// and as the forecast is added, since another may have come in during a question or unheard.
pub helper newer_forecast_guard(on.warn: Text) {
  // The forecast that the form started from, or the latest that it has warned of.
  var seen: Forecast? = desk.forecast

  // The second half of a double click would answer a warning that nobody had read.
  pub fn admit_press(click_count: Int) -> Bool { click_count <= 1 and not warn_and_mark_seen() }

  // Returns false if nothing was added.
  pub fn add(entered: Forecast) -> Bool {
    is_added = desk.add_forecast(@seen, entered)
    if not is_added { _ = warn_and_mark_seen() }
    is_added
  }

  // Returns false if there's nothing newer. Once that's marked as seen, the next Save replaces it.
  fn warn_and_mark_seen() -> Bool {
    if desk.forecast == @seen { return false }
    @seen = desk.forecast
    on.warn(
      "{@seen?.name else "A change"} has come in since this form was opened. "
        + "Cancel to see it, or save again to replace it with this one."
    )
    true
  }
}
