// The watch's duties, and the rule that each one goes by.
import fields
import icons { Icon }
import extra/data_table
import ../desk
import ../duty { Duty, Kind }
import ../words
import ./duty_form { DutyForm }
import ./opening { opening }

data DutyRow {
  id: Int,
  title: Text,
  hours_before: Int,
  due: Text,
  kind: Text,
  rule: Text,
  needs: Text,
}

pub DutyRow is fields.Fields

fn row_for(id: Int, duty: Duty) -> DutyRow {
  DutyRow {
    id,
    title: duty.title,
    hours_before: duty.hours_before,
    due: words.lead(duty),
    kind: words.kind_name(duty.kind),
    rule: rule_of(duty.kind),
    needs: desk.watch.level_for(duty)?.name else "",
  }
}

fn rule_of(kind: Kind) -> Text {
  match kind {
    :task => "Stays done"
    :bulletin(series) => "Folds into later {series} bulletins"
    :briefing(tolerance) => "Reopens beyond {words.limits(tolerance)}"
  }
}

pub view DutyList() {
  // The form is open on a duty's id, or on none to add one.
  live editing = opening<Int?>(wanted => wanted.map(id => desk.watch.duties.has(id)) else true)
  live rows = desk.watch.duties.map((id, duty) => row_for(id, duty))
  live columns = [
    data_table.column("title", "Duty"),
    data_table.column("hours_before", "Due"),
    data_table.column("kind", "Kind"),
    data_table.column("rule", "Rule"),
    data_table.column("needs", "Needs"),
    data_table.actions_column("Change"),
  ]
  live duties = data_table.table(@rows, row => "{row.id}", @columns, default_sort: "-hours_before")

  <div class="row">
    <p class="muted">
      "Make these your station's own. A watch that you start from here gets a copy."
    </p>
    <button class="end" on.click={@editing.open(none)}>
      <Icon name={icons.plus}/>"Add a duty"
    </button>
  </div>
  <data_table.Table
    class="ledger duties"
    table={@duties}
    label="Duties"
    empty="There are no duties."
  >
    view cell(row, field) {
      match field {
        "hours_before" => "{row.due}"
        "actions" => <button
          class="ghost icon small"
          aria-label="Change {row.title}"
          on.click={@editing.open(row.id)}
        >
          <Icon name={icons.pencil}/>
        </button>
        else => "{@duties.cell_text(row, field)}"
      }
    }
  </data_table.Table>
  if @duties.page_count > 1 { <data_table.Footer table={@duties}/> }
  if @editing.subject is some(id) {
    <DutyForm duty_id={id} on.close={@editing.close()}/>
  }
}
