// Where each duty stands. None of this is saved: it's worked out afresh from the record and the
// time.
import ./duty { Duty, still_stands }
import ./forecast { Forecast }
import ./units { Meters, Minute }
import ./watch { Completion, Watch, is_in_force }

part proofs/checklist

pub type Status = upcoming | overdue | superseded(by_id: Int) | reopened | standby | done
pub data Item { key id: Int, duty: Duty, deadline: Int, completion: Completion?, status: Status }

// Every duty under this forecast, with the soonest deadline first.
pub fn items(watch: Watch, forecast: Forecast, now: Minute) -> List<Item> {
  claim result.size == watch.duties.size
  claim every id, duty in watch.duties {
    any item in result { item.id == id and item.duty == duty }
  }

  claim every item in result { is_true_to_record(item, result, watch, forecast, now) }
  claim every item in result { is_well_folded(item, result) }
  claim every i in 1..result.size { result[i - 1].deadline <= result[i].deadline }

  high_mark = watch.high_mark(forecast)
  var alone = watch.duties.map((id, duty) => judge_alone(id, duty, watch, forecast, high_mark, now))
  alone.sort_by(item => item.deadline)
  fold_bulletins(alone)
}

fn judge_alone(
  id: Int,
  duty: Duty,
  watch: Watch,
  forecast: Forecast,
  high_mark: Meters,
  now: Minute,
) -> Item {
  proved require watch.duties.get(id) == duty and high_mark == watch.high_mark(forecast)
  claim result.id == id and result.duty == duty and result.status is not :superseded(_)
  claim is_true_to_record(result, [], watch, forecast, now)

  deadline = duty.deadline(forecast)
  completion = watch.standing(id)
  status: Status = if completion is some(last) {
    stale = duty.stale_figures(watch.levels, watch.forecast_of(last), forecast)
    if stale.is_empty() { :done } else { :reopened }
  } else if watch.level_for(duty) is some(level) and level.height > high_mark {
    :standby
  } else {
    if deadline <= now { :overdue } else { :upcoming }
  }

  Item { id, duty, deadline, completion, status }
}

fn fold_bulletins(alone: [Item]) -> List<Item> {
  proved require every item in alone { item.status is not :superseded(_) }
  claim every item in result { is_well_folded(item, result) }
  claim result.size == alone.size and every i in 0..alone.size {
    result[i] == Item { ..alone[i], status: result[i].status }
      and is_outcome(result[i].status, alone[i], is_overtaken(result[i], result))
  }

  folded = alone.map(item => Item { ..item, status: status_among(item, alone) })
  prove every i in 0..alone.size {
    if not is_overtaken(alone[i], alone) {
      folded[i] == alone[i] and not is_overtaken(folded[i], folded)
    }
  }

  folded
}

fn status_among(item: Item, alone: [Item]) -> Status {
  proved require item.status is not :superseded(_)
  claim is_well_folded(Item { ..item, status: result }, alone)
  claim is_outcome(result, item, is_overtaken(item, alone))

  if item.status == :standby { return item.status }
  later = alone.filter(other => other.duty.follows(item.duty) and is_due_or_sent(other.status))
  latest = later.min_by(other => other.duty.hours_before) else return item.status

  // Nobody is asked to send an old bulletin again, either.
  if item.completion is not none { :done } else { :superseded(latest.id) }
}

table is_due_or_sent(status: Status) -> Bool {
  :overdue or :reopened or :done          => true
  :upcoming or :standby or :superseded(_) => false
}

pub type Section = now | next | standby | done

// A superseded bulletin is in no section, since it's shown under the one that replaces it.
table section_of(status: Status) -> Section? {
  :overdue or :reopened => :now
  :upcoming             => :next
  :standby              => :standby
  :done                 => :done
  :superseded(_)        => none
}

pub fn in_section(all: [Item], section: Section) -> List<Item> {
  claim result == match section {
    :now => all.filter(item => item.status is :overdue | :reopened)
    :next => all.filter(item => item.status is :upcoming)
    :standby => all.filter(item => item.status is :standby)
    :done => all.filter(item => item.status is :done)
  }

  all.filter(item => section_of(item.status) == section)
}

// Standby is hidden while it's empty.
pub fn shown_sections(all: [Item]) -> List<Section> {
  claim every section: Section { result.has(section) or in_section(all, section).is_empty() }

  Section.all.filter(section => section != :standby or all.any(item => item.status == :standby))
}

pub fn folded_into(all: [Item], id: Int) -> List<Item> {
  claim result == all.filter(item => item.status is :superseded(by_id) and by_id == id)

  all.filter(item => item.status == :superseded(id))
}
