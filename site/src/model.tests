// The rules of levels, standby, reopening and earlier times, written plainly and compared with the
// checklist and the record.
import json
import ./checklist { Status }
import ./duty { Duty }
import ./flood { Level }
import ./forecast { Forecast }
import ./samples { at, briefing, bulletin, chore, storm }
import ./stand_down { PendingStandDown }
import ./steps { set_need }
import ./tick { Tick }
import ./units { Meters, Minute }
import ./watch { Watch }

// Waters and levels lie on a few rungs, so that they often tie. All are within a briefing's
// tolerance of each other.
type Rung = Int where 0 <= it <= 3
type LevelNumber = Int where 0 <= it <= 2
type DutyNumber = Int where 0 <= it <= 4
type HoursAgo = Int where -1 <= it <= 2

type Step =
  | forecast(Rung)
  | set_level(LevelNumber, Rung?)
  | set_need(DutyNumber, LevelNumber?)
  | tick(DutyNumber)
  | done_earlier(DutyNumber, HoursAgo)
  | undo(DutyNumber)
  | stand_down
  | pass_an_hour

// The first three are a series. Each duty is due at the hour after its number.
const duties: List<Duty> = [bulletin(59), bulletin(58), bulletin(57), briefing(56), chore(55)]

type Model {
  levels: List<Int?> = [none, none, none],
  needs: List<Int?> = [none, none, none, none, none],
  // Each forecast's hour and water, and the forecasts of each duty's completions.
  forecasts: List<(Int, Int)> = [],
  done_under: List<List<Int>> = [[], [], [], [], []],
  // Each entry's time of doing, its "Logged" and its forecast.
  log: List<(Minute, Minute?, Int)> = [],
  // The waters of the forecasts since the last stand-down.
  waters: List<Int> = [],
  water: Int = 0,
  hour: Int = 0,
}

fn Model.level_of(self, water: Int) -> Int? {
  @levels.filter_map(it => it).filter(rung => rung <= water).max()
}

fn Model.is_on_standby(self, duty: Int) -> Bool {
  rung = @levels[@needs[duty] else return false] else panic("a needed level stays")
  @done_under[duty].is_empty() and @waters.all(water => water < rung)
}

fn Model.status(self, duty: Int) -> Status {
  if @is_on_standby(duty) { return :standby }
  later = [0, 1, 2].last_where(it => {
    it > duty and not @is_on_standby(it) and (@hour > it or not @done_under[it].is_empty())
  })

  if @done_under[duty].last() is some(number) {
    reopens = duty != 4 and later is none and @level_of(@forecasts[number].1) != @level_of(@water)
    return if reopens { :reopened } else { :done }
  }

  if later is some(number) { return :superseded(number + 1) }
  if @hour > duty { :overdue } else { :upcoming }
}

fn Model.record(edit self, duty: Int, done_hour: Int) {
  if @status(duty) == :done or done_hour > @hour { return }
  number = @forecasts.count(it => it.0 <= done_hour) - 1
  if number < 0 or @done_under[duty].any(it => it >= number) { return }
  @done_under[duty].push(number)
  @log.push((at(done_hour), if done_hour == @hour { none } else { at(@hour) }, number))
}

fn take_step(step: Step, edit watch: Watch, edit model: Model) {
  match step {
    :forecast(rung) => {
      watch.add_forecast(Forecast {
        ..storm(surge: Meters.units(rung)),
        entered_at: at(model.hour),
      })

      model.forecasts.push((model.hour, rung))
      model.water = rung
      model.waters.push(rung)
    }
    :set_level(number, some(rung)) => {
      level = Level { name: "Level {number}", height: 1.40 + Meters.units(rung) }
      watch.set_level("{number}", copy watch.levels.get("{number}"), level)
      if not model.levels.has(Int(rung)) { model.levels[number] = Int(rung) }
    }
    :set_level(number, none) => {
      watch.remove_level("{number}")
      if not model.needs.has(Int(number)) { model.levels[number] = none }
    }
    :set_need(duty, level) => {
      seen = copy watch.duties[duty + 1]
      watch.change_duty(duty + 1, seen, Duty { ..seen, needs: level.map(it => "{it}") })
      if level is some(number) and model.levels[number] is none { return }
      model.needs[duty] = level.map(it => Int(it))
    }
    :tick(duty) => if model.status(duty) != :done {
      watch.complete(duty + 1, watch.forecasts.size - 1, at(model.hour))
      model.record(duty, copy model.hour)
    }
    :done_earlier(duty, hours_ago) => {
      done_hour = model.hour - hours_ago
      model.record(duty, done_hour)
      pressed = Tick.earlier(watch, duty + 1, at(model.hour), at(done_hour)) catch _ { return }
      pressed.record(edit watch)
    }
    :undo(duty) => {
      if watch.standing(duty + 1) is some(last) { watch.withdraw(last, at(model.hour)) }
      _ = model.done_under[duty].pop()
    }
    :stand_down => {
      PendingStandDown(watch, at(model.hour)).record(edit watch)
      model.waters = [model.water]
    }
    :pass_an_hour => model.hour += 1
  }
}

const opening: List<Step> = [
  :forecast(1), :set_level(0, 1), :set_level(1, 2), :set_need(1, 1), :set_need(3, 0),
]

test "after any steps, the checklist agrees with the plain rules" (steps: [Step; 30]) {
  var watch = Watch("Test", "UTC", duties), model = Model {}
  for step in opening + steps {
    take_step(step, edit watch, edit model)
    latest = watch.forecasts[watch.forecasts.size - 1]
    expect checklist.items(watch, latest, at(model.hour)).map(item => item.status)
      == List.filled_by(duties.size, duty => model.status(duty))
    highest = model.waters.filter_map(water => model.level_of(water)).filter(it => it > model.water)
    expect watch.still_in_force(latest).map(it => it.height.units - 140) == highest.max()
  }

  expect watch.completions.map(it => (it.done_at(), it.logged_later_at(), Int(it.forecast_index)))
    == model.log
  expect json.try_decode<Watch>(json.encode(watch)) == watch
}
