// The terms that tick.stet's claims use, and then the harms that those rule out. None of this runs.
part of tick

// Whether this forecast was the latest at the time of doing. In the present minute that's the one
// on the screen, whatever the clock that entered it said.
spec fn was_current(watch: Watch, index: Int, now: Minute, done_at: Minute) -> Bool {
  if done_at == now { return index == watch.forecasts.size - 1 }
  watch.forecasts[index].entered_at <= done_at and every later in index + 1..watch.forecasts.size {
    watch.forecasts[later].entered_at > done_at
  }
}

// The harm to rule out is a bulletin that leaves Next unasked. A tick names each one that it would
// supersede there, and nothing else, whatever its time of doing.
pub proof fn a_tick_names_what_it_takes_from_next(
  watch: Watch,
  duty_id: Int,
  now: Minute,
  done_at: Minute,
  pressed: Tick,
  before: Item,
  after: Item,
) {
  require not watch.forecasts.is_empty()
  require pressed == Tick(watch, duty_id, now) or accepted(watch, duty_id, now, done_at) == pressed

  spec forecast = watch.forecasts[watch.forecasts.size - 1]
  spec shown = checklist.items(watch, forecast, now)
  spec afterward = checklist.items(recorded(pressed, watch), forecast, now)

  require shown.has(before)
  require afterward.has(after) and after.id == before.id

  claim pressed.overtaken.has(before)
    == (before.status == :upcoming and after.status is :superseded(_))

  // A tick adds one completion and changes nothing else. So the same levels are in force, and only
  // the ticked duty can newly take another's place.
  prove every duty: Duty {
    waits_for_level(duty, recorded(pressed, watch), forecast)
      == waits_for_level(duty, watch, forecast)
  }

  if pressed.overtaken.has(before) {
    // It was named. It's still unsent, and the ticked bulletin follows it and has now been sent, so
    // it's superseded.
    prove recorded(pressed, watch).standing(before.id) is none
    prove recorded(pressed, watch).standing(duty_id) is not none
    prove watch.duties.get(duty_id) is some(duty) and duty.follows(after.duty)
    prove any ticked in afterward { ticked.id == duty_id }
    prove any ticked in afterward {
      ticked.id == duty_id
        and ticked.duty.follows(after.duty)
        and ticked.status is :reopened | :done
    }
  } else if before.status == :upcoming {
    // It was under Next and wasn't named. No later bulletin was due or sent, or it would have been
    // superseded already, and the ticked one isn't among them. So none is now, and it stays.
    prove every id: Int {
      id == duty_id or recorded(pressed, watch).standing(id) == watch.standing(id)
    }

    prove every later in shown {
      if later.duty.follows(before.duty) {
        (later.deadline > now or waits_for_level(later.duty, watch, forecast))
          and watch.standing(later.id) is none
      }
    }

    prove every id, duty in watch.duties {
      if duty.follows(before.duty) { id != duty_id and watch.standing(id) is none }
    }

    prove every later in afterward {
      if later.duty.follows(before.duty) {
        (later.deadline > now or later.status == :standby) and later.completion is none
      }
    }
  }
}

// The harms to rule out are a time that hasn't come, a late entry that looks prompt, work that's
// credited to numbers that came in after it, and a save that's accepted and then lost.
pub proof fn an_earlier_tick_is_logged_truly(
  watch: Watch,
  duty_id: Int,
  now: Minute,
  done_at: Minute,
) {
  require not watch.forecasts.is_empty() and watch.duties.has(duty_id)

  claim if accepted(watch, duty_id, now, done_at) is some(pressed) {
    after = recorded(pressed, watch)
    after.standing(duty_id) is some(entry)
      and after.completions == watch.completions + [entry]
      and entry.done_at() == done_at <= now
      and if done_at == now {
        entry.logged_later_at() is none
      } else {
        entry.logged_later_at() == now
          and after.forecasts[entry.forecast_index].entered_at <= done_at
      }
  }
}

// Only the claims above use these two.
fn accepted(watch: Watch, duty_id: Int, now: Minute, done_at: Minute) -> Tick? {
  Tick.earlier(watch, duty_id, now, done_at) catch _ { return none }
}

fn recorded(pressed: Tick, watch: Watch) -> Watch {
  var after = watch
  pressed.record(edit after)
  after
}
