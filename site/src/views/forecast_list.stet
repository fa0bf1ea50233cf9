// Every forecast of the watch, newest first.
import fields
import extra/data_table
import ../desk
import ../units { Meters }
import ./forecast_sheet { ForecastLink }

data ForecastRow {
  index: Size,
  name: Text,
  entered: Int,
  daylight: Int,
  wind: Int,
  water: Int,
  surge: Meters,
  height: Meters,
}

pub ForecastRow is fields.Fields

fn row_for(index: Size) -> ForecastRow {
  forecast = desk.watch.forecasts[index]
  ForecastRow {
    index,
    name: forecast.name,
    entered: forecast.entered_at,
    daylight: forecast.time_of(:daylight),
    wind: forecast.time_of(:wind),
    water: forecast.time_of(:water),
    surge: forecast.surge,
    height: forecast.highest_water(),
  }
}

pub view ForecastList() {
  live rows = List.filled_by(desk.watch.forecasts.size, index => row_for(index))
  live columns = [
    data_table.column("name", "Forecast"),
    data_table.column("index", "Entered"),
    data_table.column("daylight", "Last daylight"),
    data_table.column("wind", "Earliest wind"),
    data_table.column("water", "Highest water"),
    data_table.column("surge", "Surge", numeric: true),
    data_table.column("height", "With the tide", numeric: true),
  ]
  live forecasts = data_table.table(@rows, row => "{row.index}", @columns, default_sort: "-index")

  <p class="muted">"A forecast can't be edited. To correct one, enter another."</p>
  <data_table.Table
    class="ledger"
    table={@forecasts}
    label="Forecasts"
    empty="No forecast has been entered."
  >
    view cell(row, field) {
      match field {
        "name" => <ForecastLink index={row.index}/>
        "index" => "{desk.long_time(row.entered)}"
        "daylight" => "{desk.short_time(row.daylight)}"
        "wind" => "{desk.short_time(row.wind)}"
        "water" => "{desk.short_time(row.water)}"
        "surge" => "{row.surge} m"
        else => "{row.height} m"
      }
    }
  </data_table.Table>
  if @forecasts.page_count > 1 { <data_table.Footer table={@forecasts}/> }
}
