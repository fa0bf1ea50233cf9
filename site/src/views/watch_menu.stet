// The menu for moving between watches, and for starting and deleting them.
import icons { Icon }
import widgets/dialog
import widgets/menus
import ../desk

action delete(id: Text, storm: Text) {
  skip if running

  detail = "Its forecasts and its log will be erased from this browser for good."
  if await dialog.confirm(
    "Delete {storm}?",
    detail: detail,
    accept: "Delete",
    is_destructive: true,
  ) {
    desk.delete_watch(id)
  }
}

pub view WatchMenu(on.start) {
  <menus.Menu aria-label="Watches">
    view label() { "Watches" <Icon name={icons.chevron_down}/> }
    for id, watch in desk.watches {
      <menus.RadioItem checked={id == desk.open_id} on.click={desk.open(id)}>
        {watch.storm}
      </menus.RadioItem>
    }
    <menus.RadioItem checked={desk.is_drill} on.click={desk.open(desk.drill_id)}>
      "The drill"
    </menus.RadioItem>
    <hr/>
    <menus.MenuItem on.click={on.start()}>"Start a watch…"</menus.MenuItem>
    if not desk.is_drill {
      <menus.MenuItem on.click={delete(desk.open_id, desk.watch.storm)}>
        "Delete this watch…"
      </menus.MenuItem>
    }
  </menus.Menu>
}
