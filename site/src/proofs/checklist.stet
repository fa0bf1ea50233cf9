// The terms that checklist.stet's claims use, and then the harms that those rule out. None of this
// runs.
part of checklist

// The item has the deadline, the completion and the status that the watch gives its duty.
spec fn is_true_to_record(
  item: Item,
  all: [Item],
  watch: Watch,
  forecast: Forecast,
  now: Minute,
) -> Bool {
  watch.duties.get(item.id) == item.duty
    and item.deadline == item.duty.deadline(forecast)
    and item.completion == watch.standing(item.id)
    and if item.completion is some(completion) {
      stands =
        still_stands(item.duty, watch.levels, watch.forecasts[completion.forecast_index], forecast)
      item.status == if stands or is_overtaken(item, all) { Status.done } else { Status.reopened }
    } else if waits_for_level(item.duty, watch, forecast) {
      item.status == :standby
    } else if item.deadline <= now {
      item.status is :overdue | :superseded(_)
    } else {
      item.status is :upcoming | :superseded(_)
    }
}

pub spec fn waits_for_level(duty: Duty, watch: Watch, forecast: Forecast) -> Bool {
  duty.needs is some(id)
    and watch.levels.get(id) is some(level)
    and not is_in_force(level, watch, forecast)
}

// A bulletin is superseded just when a later one is due or has gone out, and neither is on standby.
// It then names the latest of those, which isn't superseded itself.
spec fn is_well_folded(item: Item, all: [Item]) -> Bool {
  if item.status is :superseded(by_id) {
    item.completion is none and any latest in all {
      latest.id == by_id
        and latest.duty.follows(item.duty)
        and counts_as_due_or_sent(latest)
        and not is_overtaken(latest, all)
    }
  } else {
    item.completion is not none or item.status == :standby or not is_overtaken(item, all)
  }
}

spec fn is_overtaken(item: Item, all: [Item]) -> Bool {
  any later in all {
    later.duty.follows(item.duty) and counts_as_due_or_sent(later)
  }
}

// A reopened bulletin was sent, and so was one that's done. One on standby doesn't count as due.
spec fn counts_as_due_or_sent(item: Item) -> Bool { item.status is :overdue | :reopened | :done }

// What folding makes of the status that a duty has when it's judged alone.
spec fn is_outcome(status: Status, alone: Item, has_successor: Bool) -> Bool {
  if not has_successor or alone.status == :standby { return status == alone.status }
  if alone.completion is none { status is :superseded(_) } else { status == :done }
}

// The harm to rule out is a missed duty that drops out of sight. One that's past its deadline and
// not done is under Now, or else it's listed under a duty that's there or that has been done. It's
// under Standby instead only while it needs a level that isn't in force.
pub proof fn no_missed_duty_is_hidden(watch: Watch, forecast: Forecast, now: Minute, id: Int) {
  require watch.duties.get(id) is some(duty) and duty.deadline(forecast) <= now
  require every it in watch.completions { it.duty_id != id or it.withdrawn_at is not none }

  spec all = items(watch, forecast, now)
  claim any item in all { item.id == id }
  claim every item in all {
    if item.id == id {
      if waits_for_level(item.duty, watch, forecast) {
        in_section(all, :standby).has(item)
      } else {
        is_in_sight(item, all)
      }
    }
  }
}

spec fn is_in_sight(item: Item, all: [Item]) -> Bool {
  if item.status is :superseded(by_id) {
    folded_into(all, by_id).has(item) and any host in all {
      host.id == by_id and (in_section(all, :now).has(host) or in_section(all, :done).has(host))
    }
  } else {
    item.status == :overdue and in_section(all, :now).has(item)
  }
}

// Nobody is asked to send an old bulletin when a newer one is due or has gone out.
pub proof fn no_old_bulletin_is_asked_for(
  watch: Watch,
  forecast: Forecast,
  now: Minute,
  older: Item,
  newer: Item,
) {
  spec all = items(watch, forecast, now)

  require all.has(older) and all.has(newer)
  require older.duty.kind is :bulletin(_) and older.duty.kind == newer.duty.kind
  require older.duty.anchor == newer.duty.anchor and older.deadline < newer.deadline
  require newer.deadline <= now or watch.standing(newer.id) is not none
  require newer.status != :standby

  claim older.status is :superseded(_) | :standby | :done
}

// People who were briefed on stale numbers are never forgotten: their briefing is under Now.
pub proof fn no_stale_briefing_is_hidden(watch: Watch, forecast: Forecast, now: Minute, id: Int) {
  require watch.duties.get(id) is some(duty)
    and duty.kind is :briefing(_)
    and watch.standing(id) is some(last)
    and not still_stands(duty, watch.levels, watch.forecasts[last.forecast_index], forecast)
  claim any item in in_section(items(watch, forecast, now), :now) {
    item.id == id and item.status == :reopened
  }
}

// Done can be trusted: the log has an entry for each duty there, not withdrawn, and not stale
// unless a later bulletin has taken its place.
pub proof fn nothing_is_done_falsely(watch: Watch, forecast: Forecast, now: Minute) {
  spec all = items(watch, forecast, now)
  claim every item in in_section(all, :done) {
    any entry in watch.completions {
      entry.duty_id == item.id
        and entry.withdrawn_at is none
        and (still_stands(item.duty, watch.levels, watch.forecasts[entry.forecast_index], forecast)
          or is_overtaken(item, all))
    }
  }
}

// No duty is stuck under Now: ticking it under the latest forecast always makes it done.
pub proof fn a_tick_always_counts(watch: Watch, now: Minute, id: Int) {
  require not watch.forecasts.is_empty()

  spec latest = watch.forecasts.size - 1
  claim every item in items(ticked(watch, id, latest, now), watch.forecasts[latest], now) {
    if item.id == id { item.status == :done }
  }
}

// Only the claim above uses this.
fn ticked(watch: Watch, id: Int, forecast_index: Size, now: Minute) -> Watch {
  var after = watch
  after.complete(id, forecast_index, now)
  after
}

// Nobody is told to stand by for a flood that's in the forecast, or for a duty with no level.
pub proof fn no_forecast_flood_is_left_on_standby(watch: Watch, forecast: Forecast, now: Minute) {
  claim every item in in_section(items(watch, forecast, now), :standby) {
    item.duty.needs is some(id)
      and watch.levels.get(id) is some(level)
      and forecast.highest_water() < level.height
  }
}

// Work that has been called for isn't called off by a forecast, or by the clock.
pub proof fn no_new_forecast_puts_a_duty_on_standby(
  watch: Watch,
  added: Forecast,
  now: Minute,
  later: Minute,
  before: Item,
  after: Item,
) {
  require not watch.forecasts.is_empty()
  require items(watch, watch.forecasts[watch.forecasts.size - 1], now).has(before)
  require items(with_forecast(watch, added), added, later).has(after) and after.id == before.id

  claim if after.status == :standby { before.status == :standby }
}

// Only the claim above uses this.
fn with_forecast(watch: Watch, added: Forecast) -> Watch {
  var after = watch
  after.add_forecast(added)
  after
}
