// The menu for moving between watches, and for starting, handing over and deleting them.
import browser
import icons { Icon }
import json
import widgets/dialog
import widgets/menus
import widgets/toasts
import ../desk
import ../handover
import ../local_time
import ../watch { Watch }

action copy_note() {
  skip if running

  forecast = desk.forecast else return
  if await Clipboard.write(handover.note(desk.watch, forecast, desk.now)) {
    toasts.show("The handover note is on the clipboard.", kind: :success)
  } else {
    toasts.show("This browser wouldn't copy the note.", kind: :error)
  }
}

fn download() {
  Files.download(File([json.encode(desk.watch)], "{desk.watch.storm}.json"))
}

// This tells two copies of a watch apart.
fn last_entry(watch: Watch) -> Text {
  at = watch.last_entry_at() else return "no entries"
  "last entry {local_time.long(at, watch.zone)}"
}

action delete(id: Text, watch: Watch) {
  skip if running

  detail = "This is the watch with {last_entry(watch)}. "
    + "Its duties, its forecasts and its log will be erased from this browser for good."
  if await dialog.confirm(
    "Delete {watch.storm}?",
    detail: detail,
    accept: "Delete",
    is_destructive: true,
  ) {
    desk.delete_watch(id)
  }
}

pub view WatchMenu(on.start) {
  <menus.Menu aria-label="Watches">
    view label() { "Watches" <Icon name={icons.chevron_down}/> }
    for id, entry in desk.watches {
      :sound(watch) = entry else continue
      <menus.RadioItem checked={id == desk.open_id} on.click={desk.open(id)}>
        <span class="watch-choice">
          "{watch.storm} "
          <small class="muted">
            if watch.forecasts.last() is some(latest) { "{latest.name} · " }
            {last_entry(watch)}
          </small>
        </span>
      </menus.RadioItem>
    }
    <menus.RadioItem checked={desk.is_drill} on.click={desk.open(desk.drill_id)}>
      "The drill"
    </menus.RadioItem>
    <hr/>
    <menus.MenuItem on.click={on.start()}>"Start or load a watch…"</menus.MenuItem>
    <menus.MenuItem disabled={desk.forecast is none} on.click={copy_note()}>
      "Copy a handover note"
    </menus.MenuItem>
    <menus.MenuItem on.click={download()}>"Download this watch"</menus.MenuItem>
    if not desk.is_drill {
      <menus.MenuItem on.click={delete(desk.open_id, desk.watch)}>
        "Delete this watch…"
      </menus.MenuItem>
    }
  </menus.Menu>
}
