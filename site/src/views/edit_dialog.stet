// The dialog that a duty's form and a level's share, around their own fields.
import widgets/dialog
import ./complaint { Complaint }
import ./unsaved { AskBeforeLeaving, may_discard }

// `noun` is what's being added or changed, such as "duty". Typing clears the complaint.
pub view EditDialog(
  noun: Str,
  is_new: Bool,
  is_edited: Bool,
  edit complaint: Text,
  children: view(),
  on.save,
  on.remove,
  on.close,
) {
  live heading = if is_new { "Add a {noun}" } else { "Change a {noun}" }

  action cancel() {
    skip if running

    if is_edited and not await may_discard(if is_new { noun } else { "change" }) { return }
    await on.close()
  }

  if is_edited { <AskBeforeLeaving/> }
  <dialog.AlertDialog aria-label={@heading} on.close={cancel()}>
    <h2>{@heading}</h2>
    <form on.submit={on.save()} on.input={@complaint = ""}>
      children()
      <Complaint text={@complaint}/>
      <footer>
        if not is_new {
          <button type="button" class="ghost danger" on.click={on.remove()}>"Remove"</button>
        }
        <button type="button" class="ghost" on.click={cancel()}>"Cancel"</button>
        <button class="primary">"Save {noun}"</button>
      </footer>
    </form>
  </dialog.AlertDialog>
}

pub fn changed_elsewhere(noun: Str) -> Text {
  "Another tab has changed this {noun}. Cancel to see how, or save again to replace that."
}
