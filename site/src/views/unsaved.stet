// The warnings and questions that keep unsaved work from being lost without a word.
import router
import widgets/dialog

pub fn may_discard(noun: Str) -> Bool {
  await dialog.confirm("Discard this {noun}?", accept: "Discard", decline: "Keep editing")
}

// While this is drawn, the browser asks before the tab is reloaded, left or closed.
pub view AskBeforeLeaving() {
  task ask {
    await router.ask_before_leaving("Leave, and lose what isn't saved?")
  }
}

pub view FailedSaveAlert() {
  <p class="alert danger failed-save" role="alert">
    "Your latest changes aren't saved, and will be lost when this tab closes. This browser may be full. "
    "To keep them, choose Watches → Download this watch. To make room, delete an old watch in this tab."
  </p>
  <AskBeforeLeaving/>
}
