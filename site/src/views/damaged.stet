// The warnings about saved watches that can't be opened.
import widgets/dialog
import ../desk
import ../saved_text

action delete(id: Text, name: Text) {
  skip if running

  if await dialog.confirm(
    "Delete the damaged watch {name}?",
    detail: "All that it holds will be erased from this browser for good.",
    accept: "Delete",
    is_destructive: true,
  ) {
    desk.delete_watch(id)
  }
}

pub view DamageAlerts() {
  if desk.is_unreadable {
    <p class="alert danger" role="alert">
      "The watches that were saved in this browser couldn't be read."
    </p>
  }
  for id, entry in desk.watches {
    :damaged(raw) = entry else continue
    name = saved_text.storm_of(raw) else "with no name"
    <div class="alert danger damaged" role="alert">
      <p>
        "The saved watch {name} is damaged, and can't be opened. It's kept until you delete it."
      </p>
      <button
        class="small"
        aria-label="Delete the damaged watch {name}"
        on.click={delete(id, name)}
      >
        "Delete the damaged watch…"
      </button>
    </div>
  }
}
