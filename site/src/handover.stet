// A plain-text note of where things stand, for the next shift.
import ./checklist { Item }
import ./forecast { Anchor, Forecast }
import ./local_time
import ./units { Minute }
import ./watch { Watch }
import ./words

pub fn note(watch: Watch, forecast: Forecast, now: Minute) -> Text {
  var text =
    "{watch.storm}, {forecast.name}\nAs of {local_time.long(now, watch.zone)} ({watch.zone})\n\n"
  for anchor in Anchor.all {
    text += "{anchor.label}: {local_time.long(forecast.time_of(anchor), watch.zone)} at the earliest\n"
  }

  text += "Water may reach {forecast.highest_water()} m\n"
  if words.flooding(watch.levels, forecast.highest_water()) is some(line) { text += "{line}\n" }
  if watch.still_in_force(forecast) is some(level) { text += "{words.still_in_force(level)}\n" }
  items = checklist.items(watch, forecast, now)
  for section in checklist.shown_sections(items) {
    listed = checklist.in_section(items, section)
    text += "\n{section.name.upper_ascii()} ({listed.size})\n"
    for item in listed {
      text += "- {item.duty.title}: {describe(item, watch, now)}\n"
      for folded in checklist.folded_into(items, item.id) {
        text += "  supersedes {folded.duty.title}\n"
      }
    }
  }

  text
}

fn describe(item: Item, watch: Watch, now: Minute) -> Text {
  deadline = local_time.short(item.deadline, watch.zone)
  overdue = if item.status == :standby { "OVERDUE if needed" } else { "OVERDUE" }
  due = if item.deadline <= now { "{overdue}, was due {deadline}" } else { "due {deadline}" }
  if item.status == :standby and watch.level_for(item.duty) is some(level) {
    return "Needs {words.name_and_height(level)}; {due}"
  }

  completion = item.completion else return due
  done = "done {local_time.short(completion.done_at(), watch.zone)} under {watch.forecast_of(completion).name}"
  if item.status == :reopened { "REOPENED, last {done}; {due}" } else { done }
}
