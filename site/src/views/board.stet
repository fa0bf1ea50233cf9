// The checklist: what needs doing now, what's next and what has been done.
import icons { Icon }
import ../checklist { Item, Section, Status }
import ../desk
import ../duty { Figure, Kind }
import ../forecast { Forecast }
import ../tick { Tick }
import ../units { hour }
import ../watch { Completion }
import ../words
import ./earlier_form { EarlierButton }
import ./forecast_sheet { ForecastLink }
import ./tick_question { ask_and_complete }

table heading(section: Section) -> Str {
  :now     => "Now"
  :next    => "Next"
  :standby => "Standby"
  :done    => "Done"
}

table when_empty(section: Section) -> Str {
  :now     => "Nothing is overdue, and no briefing has reopened."
  :next    => "No deadlines are left."
  :standby => "Nothing is on standby."
  :done    => "Nothing is ticked off."
}

pub view Board(forecast: Forecast) {
  <div class="board">
    for section in checklist.shown_sections(desk.items) {
      items = checklist.in_section(desk.items, section)
      <section class="section-{section.name}" aria-label={heading(section)} tabindex="-1">
        <h2>"{heading(section)} " <span class="count">"{items.size}"</span></h2>
        if items.is_empty() { <p class="nothing">{when_empty(section)}</p> }
        <ol>
          for item in items { <DutyRow item={item} forecast={forecast}/> }
        </ol>
      </section>
    }
  </div>
}

view DutyRow(item: Item, forecast: Forecast) {
  <li
    class="duty"
    class.overdue={item.status == :overdue}
    class.reopened={item.status == :reopened}
  >
    <div class="about">
      <header><h3>{item.duty.title}</h3><StatusBadge item={item}/></header>
      // A deadline that has moved since would make work that was on time look late.
      if item.status != :done { <Deadline item={item}/> }
      if item.status == :standby and desk.watch.level_for(item.duty) is some(level) {
        <p class="detail">"Needs {words.name_and_height(level)}"</p>
      }
      if item.completion is some(completion) {
        <Receipt item={item} completion={completion} forecast={forecast}/>
      }
      <Folded items={checklist.folded_into(desk.items, item.id)}/>
    </div>
    <div class="buttons">
      if item.status != :done {
        <TickButton item={item}/>
        <EarlierButton item={item}/>
      }
      // Each completion has a button of its own, so that a double click can't withdraw two.
      if item.completion is some(shown) { <UndoButton key={shown.forecast_index} item={item}/> }
    </div>
  </li>
}

view StatusBadge(item: Item) {
  left = item.deadline - desk.now

  match item.status {
    :overdue => <OverdueBadge minutes={-left}/>
    :reopened => {
      <span class="badge warning">"Reopened"</span>
      if left <= 0 { <OverdueBadge minutes={-left}/> }
    }
    :upcoming => <span class="badge" class.primary={left <= 2 * hour}>{words.countdown(left)}</span>
    :standby => if left <= 0 {
      <span class="badge warning">"{words.overdue(-left)} if needed"</span>
    }
    :done | :superseded(_) => {}
  }
}

view OverdueBadge(minutes: Int) {
  <span class="badge danger">{words.overdue(minutes)}</span>
}

view Deadline(item: Item) {
  moved =
    desk.previous_forecast.map(previous => item.deadline - item.duty.deadline(previous)) else 0

  <p class="deadline">
    "Due {desk.short_time(item.deadline)} · {words.lead(item.duty)}"
    if moved != 0 { " · moved {words.time_shift(moved)}" }
  </p>
}

view Receipt(item: Item, completion: Completion, forecast: Forecast) {
  briefed = desk.watch.forecast_of(completion)

  <p class="detail">
    "Done {desk.short_time(completion.done_at())} under "
    <ForecastLink index={completion.forecast_index}/>
    if item.duty.kind is :briefing(tolerance) { " · tolerance {words.limits(tolerance)}" }
  </p>
  if item.status == :reopened {
    <ul class="drift" aria-label="What has changed since">
      for i, figure in item.duty.stale_figures(desk.watch.levels, briefed, forecast) key i {
        <li>
          <strong>"{words.drift(figure, briefed, forecast)}: "</strong>
          "{quote(figure, briefed)} → {quote(figure, forecast)}"
        </li>
      }
    </ul>
  }
}

fn quote(figure: Figure, forecast: Forecast) -> Text {
  match figure {
    :level => forecast.level(desk.watch.levels)?.name else "none"
    :height => "{forecast.highest_water()} m"
    :time(anchor) => desk.short_time(forecast.time_of(anchor))
  }
}

view Folded(items: [Item]) {
  if items.is_empty() { return }
  <ul class="folded" aria-label="Superseded by this one">
    for item in items {
      <li>
        <Icon name={icons.corner_down_right}/>
        <span>"Supersedes " <s>{item.duty.title}</s> ", due {desk.short_time(item.deadline)}"</span>
      </li>
    }
  </ul>
}

// This is outside the row's view, since another tab may move the row while the question is open.
action mark_done(watch_id: Text, item: Item) {
  skip if running

  _ = await ask_and_complete(watch_id, item.duty.title, Tick(desk.watch, item.id, desk.now))
}

table tick_label(status: Status, kind: Kind) -> Str {
  :reopened | :bulletin(_) => "Sent again"
  :reopened | _            => "Briefed again"
  _         | _            => "Mark done"
}

view TickButton(item: Item) {
  label = tick_label(item.status, item.duty.kind)

  <button
    class="small"
    class.ghost={item.status == :upcoming}
    aria-label="{label}: {item.duty.title}"
    on.click={mark_done(desk.open_id, item)}
  >
    <Icon name={icons.check}/>{label}
  </button>
}

view UndoButton(item: Item) {
  <button
    class="small ghost"
    aria-label="Undo: {item.duty.title}"
    on.click={desk.withdraw(item.id)}
  >
    <Icon name={icons.undo_2}/>"Undo"
  </button>
}
