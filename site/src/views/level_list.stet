// The watch's flood levels, lowest first.
import fields
import icons { Icon }
import extra/data_table
import ../desk
import ../flood { max_levels }
import ../units { Meters }
import ./level_form { LevelForm }
import ./opening { opening }

data LevelRow { id: Text, name: Text, height: Meters }
pub LevelRow is fields.Fields

pub view LevelList() {
  // The form is open on a level's id, or on none to add one.
  live editing = opening<Text?>(wanted => wanted.map(id => desk.watch.levels.has(id)) else true)
  live rows = flood.lowest_first(desk.watch.levels)
    .map(((id, level)) => LevelRow { id, name: level.name, height: level.height })
  live columns = [
    data_table.column("name", "Flood level", sortable: false),
    data_table.column("height", "Water at or above", sortable: false),
    data_table.actions_column("Change"),
  ]
  live levels = data_table.table(@rows, row => row.id, @columns)

  <div class="row">
    <p class="muted">"Up to five flood levels say what a height of water means at your station."</p>
    <button class="end" disabled={@rows.size >= max_levels} on.click={@editing.open(none)}>
      <Icon name={icons.plus}/>"Add a level"
    </button>
  </div>
  if not @rows.is_empty() {
    <data_table.Table class="ledger levels" table={@levels} label="Flood levels">
      view cell(row, field) {
        match field {
          "name" => "{row.name}"
          "height" => "{row.height} m"
          else => <button
            class="ghost icon small"
            aria-label="Change {row.name}"
            on.click={@editing.open(row.id)}
          >
            <Icon name={icons.pencil}/>
          </button>
        }
      }
    </data_table.Table>
  }
  if @editing.subject is some(id) {
    <LevelForm level_id={id} on.close={@editing.close()}/>
  }
}
