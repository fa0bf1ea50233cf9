// The storm on a time axis. Each lane's duties hang from the moment that they count down to, so
// they slide together when a forecast moves it.
import ../chart { Span }
import ../checklist { Item, Status }
import ../desk
import ../forecast { Anchor, Forecast }
import ../local_time

table status_name(status: Status) -> Literal {
  :upcoming      => "upcoming"
  :overdue       => "overdue"
  :superseded(_) => "superseded"
  :reopened      => "reopened"
  :standby       => "standby"
  :done          => "done"
}

const legend: List<Literal> = ["upcoming", "overdue", "reopened", "superseded", "standby", "done"]

pub view Timeline(forecast: Forecast) {
  live axis = chart.axis_for(forecast, desk.items.map(item => item.deadline), desk.now)

  <figure class="timeline">
    <div class="scroller">
      <div
        class="plot"
        role="img"
        aria-label="The checklist's deadlines, over the tide and the surge"
      >
        <Days axis={@axis} forecast={forecast}/>
        for anchor in Anchor.all {
          <Lane axis={@axis} anchor={anchor} forecast={forecast}/>
        }
        <Sea axis={@axis} forecast={forecast}/>
        if @axis.has(desk.now) {
          <div class="present" style.left="{@axis.percent(desk.now)}%"><span>"now"</span></div>
        }
      </div>
    </div>
    <figcaption>
      for name in legend { <span><i class="dot {name}"></i>"{name}"</span> }
      <span><i class="before"></i>"the forecast before"</span>
    </figcaption>
  </figure>
}

view Stretch(axis: Span, from: Int, to: Int, ...div) {
  <div
    style.left="{axis.percent(from)}%"
    style.width="{axis.percent(to) - axis.percent(from)}%"
    ...
  ></div>
}

view Days(axis: Span, forecast: Forecast) {
  for night in chart.nights(axis, forecast.sun) key night.from {
    <Stretch class="night" axis={axis} from={night.from} to={night.to}/>
  }
  for midnight in local_time.midnights(axis.from, axis.to, desk.watch.zone) {
    <div class="midnight" style.left="{axis.percent(midnight)}%">
      {local_time.format("%a %-d", midnight, desk.watch.zone)}
    </div>
  }
}

view Lane(axis: Span, anchor: Anchor, forecast: Forecast) {
  items = desk.items.filter(item => item.duty.anchor == anchor)
  at = forecast.time_of(anchor)

  <div class="lane anchor-{anchor.name}">
    <Stretch class="tether" axis={axis} from={items.first()?.deadline else at} to={at}/>
    <Stretch class="range" axis={axis} from={at} to={forecast.latest_time_of(anchor)}/>
    if desk.previous_forecast?.time_of(anchor) is some(before)
        and before != at
        and axis.has(before) {
      <i class="before" style.left="{axis.percent(before)}%"></i>
    }
    <div class="moment" style.left="{axis.percent(at)}%">{anchor.label}</div>
    for i, item in items {
      <Marker
        axis={axis}
        item={item}
        ties={items[..i].count(other => other.deadline == item.deadline)}
      />
    }
  </div>
}

// Markers that share a deadline are fanned out, so that each one shows.
view Marker(axis: Span, item: Item, ties: Int) {
  <i
    class="dot {status_name(item.status)}"
    style.left="{axis.percent(item.deadline)}%"
    style.margin-top="{-6 * ties}px"
    data-tip="{item.duty.title}, {desk.short_time(item.deadline)}: {status_name(item.status)}"
  ></i>
}

view Sea(axis: Span, forecast: Forecast) {
  (tides, gauge, flood) =
    (forecast.tide_table.tides, chart.gauge_for(forecast), chart.flood_span(forecast))

  <div class="sea anchor-water">
    <svg viewBox="0 0 100 100" preserveAspectRatio="none">
      <polygon
        class="surge"
        points={chart.water_outline(tides, flood, forecast.surge, axis, gauge)}
      />
      <polygon class="tide" points={chart.water_outline(tides, axis, 0.00, axis, gauge)}/>
    </svg>
    <div
      class="crest"
      style.top="{gauge.percent(forecast.highest_water())}%"
      style.right="{100.0 - axis.percent(flood.from)}%"
    >
      "Tide and surge, up to {forecast.highest_water()} m"
    </div>
    <span class="tide-label">"Tide"</span>
  </div>
}
