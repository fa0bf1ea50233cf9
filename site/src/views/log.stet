// Every tick and stand-down, with the forecast that it was done under.
import fields
import extra/data_table
import ../desk
import ../units { Meters }
import ./forecast_sheet { ForecastLink }

data LogRow {
  completions_before: Size,
  // Its place among all the entries, in the order in which they were recorded.
  position: Size = 0,
  done_at: Int,
  title: Text,
  forecast_index: Size,
  wind: Int,
  water: Int,
  height: Meters,
  logged_later_at: Int? = none,
  withdrawn_at: Int? = none,
}

pub LogRow is fields.Fields

fn log_rows() -> List<LogRow> {
  var rows = desk.watch.stand_downs.map(
    it => row_for(it.completions_before, it.at, "Stood down", it.forecast_index)
  )
  for i, it in desk.watch.completions {
    row = row_for(i, it.done_at(), it.title, it.forecast_index)
    rows.push(LogRow {
      ..row,
      logged_later_at: it.logged_later_at(),
      withdrawn_at: it.withdrawn_at,
    })
  }

  // The sort is stable, so a stand-down stays ahead of the completion that came after it.
  rows.sort_by(row => row.completions_before)
  for i in 0..rows.size { rows[i].position = i }
  rows
}

fn row_for(completions_before: Size, done_at: Int, title: Str, forecast_index: Size) -> LogRow {
  forecast = desk.watch.forecasts[forecast_index]
  LogRow {
    completions_before,
    done_at,
    title,
    forecast_index,
    wind: forecast.time_of(:wind),
    water: forecast.time_of(:water),
    height: forecast.highest_water(),
  }
}

pub view WatchLog() {
  live rows = log_rows()
  live columns = [
    data_table.column("title", "Duty", width: 400, cell_class: "wrap"),
    data_table.column("position", "Done"),
    data_table.column("forecast_index", "Under"),
    data_table.column("wind", "Earliest wind"),
    data_table.column("water", "Highest water"),
    data_table.column("height", "Height", numeric: true),
  ]
  live entries =
    data_table.table(@rows, row => "{row.position}", @columns, default_sort: "-position")

  <p class="muted">
    "Each entry keeps the forecast that it was done under, whatever has come in since."
  </p>
  <data_table.Table
    class="ledger"
    table={@entries}
    label="Log"
    empty="Nothing has been ticked off."
  >
    view cell(row, field) {
      match field {
        "title" => {
          "{row.title}"
          if row.logged_later_at is some(at) {
            " " <span class="badge">"Logged {desk.short_time(at)}"</span>
          }
          if row.withdrawn_at is some(at) {
            " " <span class="badge">"Withdrawn {desk.short_time(at)}"</span>
          }
        }
        "position" => "{desk.long_time(row.done_at)}"
        "forecast_index" => <ForecastLink index={row.forecast_index}/>
        "wind" => "{desk.short_time(row.wind)}"
        "water" => "{desk.short_time(row.water)}"
        else => "{row.height} m"
      }
    }
  </data_table.Table>
  if @entries.page_count > 1 { <data_table.Footer table={@entries}/> }
}
