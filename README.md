# Countdown to a Moving Storm

This page is a checklist for the duty forecaster at a storm surge center. Each duty falls a set number of hours before the wind, the highest water or the last daylight. When you enter a new forecast, the deadlines move, overdue bulletins fold into the latest one, and briefings that went out with stale numbers reopen.

## Running it

The page runs in the browser, with no server. It's written in Stet, and needs Node 22.15 or later.

    stet run --watch           # serves it at http://127.0.0.1:8080
    stet prove && stet test    # checks it

### An example

The page opens on a drill, a made-up storm whose clock stands at Monday 11:00. If you've used the drill before, restart it first.

1. **Enter a forecast.** Press **New forecast**, which starts from the last one. Change the surge to `1.70`, replace the tide table with these lines, and press **Save forecast**. The water may now reach 3.32 m.

   ```
   2026-09-16 05:04 0.12 L
   2026-09-16 11:17 1.62 H
   2026-09-16 17:30 0.18 L
   2026-09-16 23:43 1.47 H
   ```

2. **Tick a briefing.** Under Next, press **Mark done** beside "Brief barrier and pump crews". It moves to Done.
3. **Enter a faster forecast.** Press **New forecast** again. Set the earliest wind to 15 September at 22:00, and the earliest surge peak to 16 September at 07:00, and save.
4. **See what moves and reopens.** The wind is 6 hours earlier and the highest water 4, and so are the duties that count down to them. Under Now:
   - Your briefing has reopened, since its tolerance is 2 hours. Its row gives the old times and the new. The harbor master's has reopened too.
   - "Run the surge model ensemble" has moved from 13:00 to 09:00, and is overdue by 2 hours.
   - Public bulletin 4 is overdue, and supersedes bulletins 2 and 3.

**Next advisory** brings in the drill's own forecasts, and the **Log** opens the forecast that each duty was done under.

### A real storm

A *watch* is the record of one storm. Choose **Watches → Start or load a watch**, fit the duties and flood levels under **Duties** to your station, and enter each forecast as it comes in. Watches are saved only in this browser, so at the end of a shift, use the Watches menu to copy a handover note or to download the watch.

## The rules

### What must always hold

The first three are the brief's, in SPEC.md.

1. Deadlines use the earliest arrival in the forecast's range.
2. A duty that's past and not done is shown as overdue or explicitly superseded, on standby too.
3. Every completed duty keeps the exact forecast that it was done under.
4. The record only grows. Recorded forecasts and completions never change, even when levels change or are stood down, and a saved watch opens with the deadlines that it had.
5. A form never replaces a newer forecast without telling you first.
6. A new forecast's last daylight is at the sunset that its form showed.
7. No duty is on standby while the latest forecast reaches its level, and no new forecast puts one there.
8. An ordinary tick is one press, and is recorded at that minute, under the forecast on the screen.
9. The page records no duty as done at a time that hasn't come, and the log never hides that an entry was made after the fact.

### Deadlines

- **The last daylight** is the last sunset at or before the earliest wind, so if the wind may come at 17:00, that day's light isn't counted on.
- **The highest water's time** is the earliest that the surge may peak, or the high tide just before, if the tide is falling then. So it jumps at low tide: in the drill, a peak from 05:03 gives 22:51 the night before, and one from 05:04 gives 05:04.
- **The water's height** is the surge plus the highest tide in or next to the surge's range. The time and the height are each a worst case, so they may come from different tides.
- **A duty is overdue from the minute of its deadline,** and so is one that has reopened. A duty under Done shows no deadline, since that may have moved after it was done.

### Entering a forecast

- **A wrong forecast is corrected by entering another.**
- **A tide table is typed, pasted or loaded,** with a line for each high and low, up to 250. It has to be in meters and the station's time, since nothing is converted.
- **A table is refused if a heading has the word ft, feet, foot or cm,** in capitals or not, or has GMT or UTC when the watch's zone isn't UTC. Only whole words count, so "Pred(FT)" is refused and "Lowestoft" isn't.
- **Save asks first if two neighboring tides are more than 15 hours apart,** and the time between them overlaps the surge's range, ends included. It names both tides' times. A no keeps the form, and a yes enters the forecast at the minute of the yes. Saved watches and their files aren't asked about.
- **If the latest forecast is no longer the one that the form started from,** even after that yes, Save saves nothing, keeps what you typed, and names the newer forecast, ahead of any other complaint. Saving again enters the form as it stands, unless yet another has come in. A double click counts as one press.
- **The sunset may come after midnight,** as in a far northern summer. In a polar day or night, enter the working day's start and end as sunrise and sunset.
- **A sunrise or sunset that you leave alone repeats every 24 hours,** so the form shows a new time if the wind moves across a change of the clocks. One that you've typed stays as it is.
- **A typed sun is refused if a change of the clocks rules it out.** The clocks have to show the sunset in the 24 hours before the wind. If they went back early on Sunday and the wind is at 17:30, then 17:55 is refused, since Saturday's 17:55 would come round again on Sunday at 16:55. A time that the clocks skip is refused too.

### Tasks, bulletins and briefings

- **A task stays done.**
- **An unsent bulletin is superseded once a later one is due or has gone out.** The later one has to be in the same series and count down to the same moment, and neither may be on standby. Nothing else is ever superseded.
- **A sent bulletin reopens when the flood level changes,** up or down, unless such a later one is due or has gone out.
- **A briefing reopens when the flood level changes, or one of its numbers moves by more than its tolerance.** Its numbers are the water's height and time, the earliest wind, and the last daylight if it counts down to that. The late end of a range isn't one of them, though a longer surge can raise the height by taking in another tide.
- **Changes are measured from the forecast that a duty last went out under.** So small shifts add up, and the duty closes again if the forecast swings back. While it's reopened it's under Now, even before its deadline.

### Ticks and Undo

- **A tick that would supersede bulletins under Next asks first,** and names just those. A no changes nothing.
- **Undo marks the completion that's shown as withdrawn,** and leaves it in the log. The duty is then judged by the completion before, if there is one.
- **"Done earlier…" is a tick with an earlier time,** and has the same question and the same Undo. After a no, its form stays open. The row, the log and the handover note give the time of doing.
- **That time may be up to 24 hours before the minute of saving,** which is when Save was pressed. The time that the form starts with always means the minute at which it opened.
- **The entry goes under the last forecast that had been entered by that time,** and the form says so when that isn't the latest. A briefing or bulletin that has gone stale since is reopened at once.
- **The form refuses a time before the watch's first forecast,** and a duty that's already under Done. A duty counts only once for each forecast, so a reopened one needs a newer forecast than it was last done under.
- **The log adds "Logged" and the minute of saving** when that isn't the time of doing. Entries stay in the order in which they were made.

### Flood levels and standby

- **A watch has up to five levels.** Each has a trimmed name of 1 to 30 characters and a height from 0.00 to 30.00 m, and no two share either. Names are compared as they're spelled, so "minor" isn't "Minor". A level can't be removed while a duty needs it.
- **A forecast's level is the highest that its water is at or above.** Every forecast is judged by the levels as they now stand.
- **A level is in force once any forecast has reached it,** and stays so when the water drops.
- **A duty that needs a level is on standby while that isn't in force,** unless it has a tick that hasn't been undone. It isn't counted as due now, and it gets no extra time when its level comes into force.
- **Stand down is offered when the highest level in force is above the latest water.** After a yes, forecasts older than the one that it was pressed under never again put a level in force. It's logged, and can't be undone. Two under the same forecast count once.

### Watches and saving

- **A new watch copies the open one's duties and levels,** even from the drill. A watch or a drill that was saved before there were levels opens with none.
- **The station's time zone is a place,** such as America/Puerto Rico, or else UTC. Abbreviations and offsets are refused, since a browser takes AST for Alaska.
- **A loaded file always becomes a watch of its own.** To tell copies apart, the Watches menu and the question before deleting give each one's last entry, in its own zone, or else "no entries". That's the latest minute at which a forecast, a tick, an Undo or a stand-down was entered.
- **The page asks before you discard or leave a half-typed forecast, duty or level.** If the browser can't save a watch, the page says so for as long as that lasts, and asks before the tab is closed.
- **A saved watch is damaged if it can't be read, or the browser doesn't know its zone.** It never hides or alters a sound one, and it's kept whole, with a warning, until you delete it. A damaged drill starts afresh.

### Several tabs

- **A tab stays on its watch, or on the drill,** until you choose another or that watch is deleted or damaged. A new tab opens on the newest sound watch.
- **A tick, an Undo or a stand-down goes by what was on the screen when you pressed it,** however long its yes takes. So a forecast that comes in meanwhile still counts, and a late yes never undoes a newer stand-down. The question isn't rewritten, so a yes also supersedes an earlier bulletin that another tab has just put under Next.
- **A late yes records nothing if another tab has erased its watch, duty or forecast.** Nor does a tick's, if a restart has put the drill's clock back before the press.
- **A duty's or a level's form warns before it replaces another tab's change.**
- **A form or a sheet closes if what it's about goes,** such as its duty or its watch. Once it has closed, for any reason, it stays closed until you ask for it.

## Limits

Stet's pages are experimental, and this one has been tried only in Chromium. Its duties and flood levels are made-up examples, and its water's height is plain addition and not a surge model.

### In what you enter

- **The check of a tide table's headings knows just those six words.** A table with no heading, or one that says mm, inches, pieds, Zulu or EST, is still taken as meters and station time. It doesn't read for sense, so "meters, not feet" is refused, and so is GMT in London's winter. A heading that has a digit is always refused, as a bad row if not for a word.
- **The check for missing tides goes by the 15 hours alone.** A coast whose tides really are that long is asked each time. Missing rows that leave a gap of 15 hours or less aren't noticed, and a yes takes the table as it is, so either can understate the water.
- **A time in the hour that the clocks repeat is taken the first time round,** in a forecast, a tide table or "Done earlier…". The one exception is the time that "Done earlier…" starts with, so no other minute of the second round can be entered.
- **A sunset that's typed as a.m. for p.m. is accepted** if it's after the sunrise.

### In the checklist

- **Deadlines are given by weekday alone, even a week ahead.** So on a Friday, "Fri 16:00" may mean next Friday.
- **Work can't be logged for a superseded bulletin,** or for a briefing that has closed again.
- **Changing a sent bulletin's lead can supersede the rest, with no question.** In the drill, changing Public bulletin 1 from 54 hours to 5 supersedes bulletins 2 to 7. The lead can be changed back.
- **Standing down after a mistyped surge can take a true level with it,** since it sets aside all the older forecasts. Its question does name each duty that will go on standby.

### In tabs and saving

- **Another tab can close a half-typed form,** with no question, by erasing what it's about.
- **Two tabs that save within milliseconds** of each other can lose one of the changes.
- **Once another tab has saved, a tab whose save failed can't save again,** even with room. Its work has to be downloaded, by **Watches → Download this watch**.
- **A copy of the page from before there were levels,** such as a tab that hasn't been reloaded since, drops levels, needs and stand-downs when it saves. One from before "Done earlier…" drops the earlier times, and leaves each such entry at its minute of saving.
- **Saved text that can't be split into watches** hides them all, with a warning. Starting another watch clears that, and moves the old text to the key `watches.unread`.
- **A loaded file can have a duty done at a time to come,** as from a device whose clock is fast. It's shown under Done, with no warning.
- **A file whose `next_id` is 9223372036854775807 is refused,** since it has no id left for a new duty. A saved watch that has reached that number still opens, and refuses new duties.

## What's proved, and what's only tested

The middle column is proved for every input, in the files of site/src that are named. Three gaps apply to all of it:

- **The proofs stop short of the screen and of storage.** It's only tested that the page reads what you type, gives the rules the right values, and shows and saves what they return.
- **A question is about the watch as it was when you pressed the button.** What another tab does while it waits is only tested.
- **A proof is about calls that return,** so it doesn't rule out a panic. Those in app.stet also rest on Stet's experimental model of a page.

| Subject | Proved | Only tested |
|-|-|-|
| Deadlines (duty, forecast, tides) | Each is exactly its lead before its moment, and the moments and the water's height are as defined above. | Time zones and changes of the clocks. |
| Earliest arrival (duty) | With the same tides and sun, a faster storm never puts a duty off, and the late end of a range never moves one. | |
| A newer forecast (watch, app) | A watch takes the form's forecast just when its latest is the one that the form has seen. Only the drill's advisories get in another way. | Which one the form counts as seen, and that its warning comes first. |
| Missing tides (tides, app) | Of neighboring tides, just those with a long gap at the surge are found. The form saves no such forecast without a yes. | That the question names them, and that nothing is asked otherwise. |
| The checklist (checklist) | Every duty is on it once, in order of deadline. Now has just what's overdue or reopened, and Next just what's upcoming. | |
| Missed duties (checklist) | One that's past and not done is under Now or Standby, or folded under a bulletin that's under Now or Done. | That a reopened row, or one on standby, says when it's overdue. |
| Bulletins (checklist, duty) | One is superseded just when the rule says, and is folded under the latest that's due or sent. | |
| Reopening (checklist, duty) | A briefing or a bulletin reopens just when the rules say, and a task never does. | Which changes a row lists. |
| Done (checklist) | A duty there has a tick that isn't undone, and isn't stale unless a later bulletin has taken its place. A tick under the latest forecast always puts it there. | |
| Ticks (tick, app) | A tick lists just the bulletins that it would take from Next, and if there are any it waits for a yes. It's recorded only with its own duty, time and forecast. | That a late yes is dropped once the drill's clock has gone back. |
| Done earlier (tick, watch) | A time is accepted just when the rules say. It adds one entry, with both times and the forecast of that time, which is the latest in the present minute. No entry is done after its minute of saving. | The time that the form starts with, and that the log shows "Logged". |
| Levels (flood, watch) | There are at most five, with no name or height twice. Saving one is refused just when it would break that or another tab has changed it, and removing one just while a duty needs it. | The check that a duty's level exists. |
| A forecast's level (flood, forecast, watch) | It's the highest that the water reaches. The one that's "still in force" is the highest in force above that water. | |
| Standby (checklist, watch) | A duty is on standby just when the rule says. None is there while the latest forecast reaches its level, and no new forecast puts one there. | |
| Standing down (stand_down, watch) | It lists just the duties that it would put on standby, and is recorded only with its own time and forecast. | Recording one that lists no duty, and its place in the log. |
| The record (watch, shelf, drill) | Short of deleting the watch or restarting the drill, nothing removes or alters a forecast, a completion or a stand-down, except that Undo marks one completion as withdrawn, for good. A tick adds just its own completion. | A watch's last entry. |
| Changes (watch, shelf) | A change to a sound watch is applied, and touches only the duty, level or watch that it names. None alters a damaged watch. | That a change in the drill is applied, and stays out of real watches. |
| Duties (watch) | A change to one is refused just when another tab has changed it, or its level is found to be missing. Adding one never runs past the last id. A new watch has just the duties and levels that it was given. | |
| Erasing (app) | Deleting a watch, removing a duty or a level, standing down and restarting the drill each wait for a yes. Only seven functions of desk.stet save anything. | Each question's words. |

Some rules are checked as the page runs:

- **On every save of a forecast,** its last daylight has to be at the form's sunset.
- **Whenever a forecast is entered or a watch is read,** numbers have to be within their limits, tides have to take turns and cover the surge, and a forecast's times have to lie within a week.
- **A watch that's read** also needs each entry's forecast, each duty's level, levels that keep their rules, a zone that the browser knows, and no duty done after it was logged.

Everything else is only tested. That includes reading forecasts, tide tables and files, which tide may follow which, keeping closed forms closed, telling damaged watches from sound ones, sharing between tabs, and all that's drawn or copied. model.tests also compares the checklist with a plain model over generated steps.

## The code

It's all in site/src.

- **The rules** are in tides, flood, forecast, duty, watch, shelf, checklist, tick and stand_down, which have no vars or views. The spec functions and proofs of checklist and tick are in the folder proofs/ there.
- **What's typed** becomes a forecast in draft, sun_draft and tide_text.
- **The state** is in desk.stet. saved_text.stet reads and writes it, and views/ draws it.
- **The tests** lie beside what they test. The page's share their steps in steps.tests, and what they read back in reading.tests. app.tests runs the example above.

The page uses Stet's look, data_table, dialog, menus, tabs, toasts, tooltips, combobox, uploads and icons. It leaves out these parts:

- **sortable,** since deadlines set the order.
- **zoomable,** since the timeline fits the whole storm, and scrolls sideways on a phone.
- **diff_view,** since what changes between forecasts is a few numbers and not text.
- **panes and shortcuts,** since there's nothing to resize, and the few commands are used hours apart.
- **undo,** which would take entries out of the log.
- **relative_time,** which follows the real clock and not the drill's.
