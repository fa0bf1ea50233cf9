// The dialog that adds a flood level, or changes or removes one.
import page
import unicode
import widgets/dialog
import ../desk
import ../flood { Level, LevelName, Refusal }
import ../units { Rise }
import ./edit_dialog { EditDialog, changed_elsewhere }

data Typed { name: Text, height: Rise? }

fn Typed.of(existing: Level?) -> Typed {
  Typed { name: existing?.name else "", height: existing?.height }
}

table explain(refusal: Refusal) -> Str {
  :too_many        => "A watch can't have more than five levels."
  :repeated_name   => "Another level has that name."
  :repeated_height => "Another level has that height."
}

pub view LevelForm(level_id: Text?, on.close) {
  var id: Text = level_id else page.uuid()
  var seen: Level? = desk.watch.levels.get(@id)
  var typed = Typed.of(@seen)
  var complaint = ""

  fn submit() {
    (some(name), some(height)) = (LevelName.of(unicode.trim(@typed.name)), @typed.height) else {
      @complaint = "Enter a name of 1 to 30 characters, and a height."
      return
    }

    finished = Level { name, height }
    if desk.set_level(@id, @seen, finished) {
      on.close()
    } else if flood.refusal(desk.watch.levels, @id, finished) is some(refusal) {
      @complaint = explain(refusal)
    } else {
      @seen = desk.watch.levels.get(@id)
      @complaint = changed_elsewhere("level")
    }
  }

  action remove(watch_id: Text, removed_id: Text) {
    skip if running

    if complain_if_needed() { return }
    if await dialog.confirm(
      "Remove this level?",
      detail: "Every forecast will be judged by the levels that are left.",
      accept: "Remove it",
      is_destructive: true,
    ) {
      desk.remove_level(watch_id, removed_id)

      // Another tab may have made a duty need it while the question was open.
      _ = complain_if_needed()
    }
  }

  fn complain_if_needed() -> Bool {
    titles = desk.watch.duties_needing(@id).map(duty => duty.title)
    if titles.is_empty() { return false }
    @complaint = "This level can't be removed while duties need it: {titles.join(", ")}."
    true
  }

  <EditDialog
    noun="level"
    is_new={level_id is none}
    is_edited={@typed != Typed.of(@seen)}
    complaint={edit @complaint}
    on.save={submit()}
    on.remove={remove(desk.open_id, @id)}
    on.close={on.close()}
  >
    <div class="pair">
      <label>"Name" <input value={edit @typed.name}/></label>
      <label>
        "Height, in meters"
        <input inputmode="decimal" aria-label="Height, in meters" value={edit @typed.height}/>
        <small>"From 0.00 to 30.00."</small>
      </label>
    </div>
  </EditDialog>
}
