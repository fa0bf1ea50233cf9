// The question that a tick asks before it supersedes bulletins that aren't due yet.
import widgets/dialog
import ../desk
import ../tick { Tick }

// Returns false if the answer was no.
pub fn ask_and_complete(watch_id: Text, title: Text, pressed: Tick) -> Bool {
  titles = pressed.overtaken.map(it => it.duty.title).join(", ")
  if pressed.overtaken.is_empty()
      or await dialog.confirm(
        "Mark {title} done?",
        detail: "This will supersede what isn't due yet: {titles}.",
        accept: "Mark done and supersede",
        is_destructive: true,
      ) {
    desk.complete(watch_id, pressed)
    return true
  }

  false
}
