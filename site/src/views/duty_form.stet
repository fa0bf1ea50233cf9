// The dialog that adds a duty, or changes or removes one.
import widgets/dialog
import ../desk
import ../duty { Duty, Hours, Kind, Tolerance }
import ../flood
import ../forecast { Anchor }
import ../units { Rise }
import ../words
import ./edit_dialog { EditDialog, changed_elsewhere }

table Choice | label: Str | hint: Str {
  task       | "Task"     | "Once it's done, it stays done."
  bulletin   | "Bulletin" | "It's superseded by a later one of its series that counts down to the same moment. Until then, it reopens if the flood level changes."
  briefing   | "Briefing" | "It reopens if the flood level changes, or the forecast moves by more than either tolerance."
}

data Typed {
  title: Text = "",
  hours_before: Hours? = 12,
  anchor: Anchor = :wind,
  choice: Choice = :task,
  series: Text = "Public",
  height_tolerance: Rise? = 0.30,
  hours_tolerance: Hours? = 3,
  needs: Text? = none,
}

fn Typed.of(existing: Duty?) -> Typed {
  duty = existing else return Typed {}
  typed = Typed {
    title: duty.title,
    hours_before: duty.hours_before,
    anchor: duty.anchor,
    needs: duty.needs,
  }

  match duty.kind {
    :task => typed
    :bulletin(series) => Typed { ..typed, choice: :bulletin, series }
    :briefing(tolerance) => Typed {
      ..typed,
      choice: :briefing,
      height_tolerance: tolerance.height,
      hours_tolerance: tolerance.hours,
    }
  }
}

// This is none while a field that the duty needs is blank.
fn Typed.to_duty(self) -> Duty? {
  if @title.is_blank() or (@choice == :bulletin and @series.is_blank()) { return none }
  kind: Kind = match @choice {
    :task => :task
    :bulletin => :bulletin(@series.trim())
    :briefing => :briefing(Tolerance { height: try @height_tolerance, hours: try @hours_tolerance })
  }

  Duty {
    title: @title.trim(),
    kind,
    anchor: @anchor,
    hours_before: try @hours_before,
    needs: @needs,
  }
}

pub view DutyForm(duty_id: Int?, on.close) {
  var seen: Duty? = if duty_id is some(id) { desk.watch.duties.get(id) } else { none }
  var typed = Typed.of(@seen)
  var complaint = ""

  fn submit() {
    finished = @typed.to_duty() else {
      @complaint = "Fill in every field."
      return
    }

    is_saved = if duty_id is some(id) and @seen is some(seen) {
      desk.change_duty(id, seen, finished)
    } else {
      desk.add_duty(finished)
    }

    if is_saved {
      on.close()
    } else if not finished.fits(desk.watch.levels) {
      @typed.needs = none
      @complaint = "Another tab has removed that level. Choose another, or save again to need none."
    } else if duty_id is some(id) {
      @seen = desk.watch.duties.get(id)
      @complaint = changed_elsewhere("duty")
    } else {
      @complaint = "This watch can't take any more duties. Start another from it."
    }
  }

  action remove(watch_id: Text, id: Int) {
    skip if running

    detail = "Its entries in the log will stay."
    if await dialog.confirm(
      "Remove this duty?",
      detail: detail,
      accept: "Remove it",
      is_destructive: true,
    ) {
      desk.remove_duty(watch_id, id)
    }
  }

  <EditDialog
    noun="duty"
    is_new={duty_id is none}
    is_edited={@typed != Typed.of(@seen)}
    complaint={edit @complaint}
    on.save={submit()}
    on.remove={if duty_id is some(id) { remove(desk.open_id, id) }}
    on.close={on.close()}
  >
    <label>"Title" <input value={edit @typed.title}/></label>
    <div class="pair">
      <label>"Hours before" <input inputmode="numeric" value={edit @typed.hours_before}/></label>
      <label>
        "Counts down to"
        <select aria-label="Counts down to" value={edit @typed.anchor}>
          for anchor in Anchor.all { <option value={anchor.name}>{anchor.label}</option> }
        </select>
      </label>
    </div>
    <KindFields typed={edit @typed}/>
    <NeedsField needs={edit @typed.needs}/>
  </EditDialog>
}

view KindFields(edit typed: Typed) {
  <label>
    "Kind"
    <select aria-label="Kind of duty" value={edit @typed.choice}>
      for choice in Choice.all { <option value={choice.name}>{choice.label}</option> }
    </select>
    <small>{@typed.choice.hint}</small>
  </label>
  match @typed.choice {
    :task => {}
    :bulletin => <label>"Series" <input value={edit @typed.series}/></label>
    :briefing => <div class="pair">
      <label>
        "Height tolerance, in meters"
        <input inputmode="decimal" value={edit @typed.height_tolerance}/>
      </label>
      <label>
        "Timing tolerance, in hours"
        <input inputmode="numeric" value={edit @typed.hours_tolerance}/>
      </label>
    </div>
  }
}

view NeedsField(edit needs: Text?) {
  <label>
    "Needs"
    <select aria-label="Needs" value={edit @needs}>
      <option value="">"No level"</option>
      for (id, level) in flood.lowest_first(desk.watch.levels) key id {
        <option value={id}>{words.name_and_height(level)}</option>
      }
    </select>
    <small>"A duty that needs a flood level is on standby until that's in force."</small>
  </label>
}
