// The controls that move the drill's clock.
import icons { Icon }
import widgets/dialog
import ../desk

action restart() {
  skip if running

  detail = "What you've done in the drill will be erased."
  if await dialog.confirm("Restart the drill?", detail: detail, accept: "Restart the drill") {
    desk.restart_drill()
  }
}

pub view DrillBar(on.start) {
  <aside class="drill-bar" aria-label="Drill">
    <p>
      <strong>"This is a drill. "</strong>
      if desk.next_drill_advisory is some(at) {
        "Clear what's due, then skip to the advisory at {desk.short_time(at)} and watch the deadlines move."
      } else {
        "That was the last advisory. Step through the hours until the storm arrives."
      }
    </p>
    <div class="row">
      <button
        class="small primary"
        disabled={desk.next_drill_advisory is none}
        on.click={desk.skip_to_next_advisory()}
      >
        <Icon name={icons.fast_forward}/>"Next advisory"
      </button>
      <button class="small ghost" on.click={desk.skip_an_hour()}>"+1 hour"</button>
      <button class="small ghost" on.click={restart()}>"Restart"</button>
      <button class="small ghost wide-only" on.click={on.start()}>"Start a real watch"</button>
    </div>
  </aside>
}
