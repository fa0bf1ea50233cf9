# Countdown to a Moving Storm

A duty checklist for a storm surge center. Each duty falls a set number of hours before the wind, the highest water or the last daylight. Enter a new forecast, and the deadlines move: overdue bulletins fold into the latest one, and briefings that went out with stale numbers reopen. Flood levels say what the water means, and a duty can stand by until its level is reached.

It runs in the browser, with no server. It's written in Stet, whose pages are experimental, and it has been tried only in Chromium. Its duties and flood levels are examples, and its water's height is plain addition and not a surge model.

    stet run --watch    # serves it on port 8080, and needs Node 22.15 or later
    stet prove && stet test

## Using it

The page opens on a drill. Tick off what's under **Now**, press **Next advisory**, and watch the storm speed up.

For a real storm, choose **Watches → Start or load a watch**, fit the **Duties** and their flood levels to your station, and press **New forecast** as each one comes in. Type, paste or load its tide table, with a line for each high and low, in meters and the station's time, up to 250 lines:

    2026-09-16 05:04 0.12 L
    2026-09-16 11:17 1.62 H

Nothing is converted. A table is refused if a heading has the word ft, feet, foot or cm, in capitals or not, or has GMT or UTC when the watch's zone isn't UTC. A word is a whole run of letters, so "Pred(FT)" is refused and "Lowestoft" isn't.

The **Log** opens the forecast that each duty was done under. Watches are saved only in this browser, so at the end of a shift the Watches menu can copy a handover note, or download the watch to load elsewhere. If the browser can't save a watch, the page says so for as long as that lasts, and asks before the tab is closed. It asks before you discard or leave a half-typed forecast, duty or level, too.

## Entering a forecast

- **If the latest forecast is no longer the one that the form started from,** Save saves nothing, keeps what you typed, and names the newer forecast, ahead of any other complaint. Saving again enters the form as it stands, unless yet another has come in. A double click counts as one press.
- **If two neighboring tides are more than 15 hours apart,** and the time between them overlaps the surge's range, ends included, Save asks first and names both tides' times. A no keeps the form. A yes enters the forecast at the minute of the yes, unless a newer one has come in meanwhile. Each new forecast that has such a gap is asked about, but saved watches and their files aren't.
- **A sunset that you leave alone repeats every 24 hours.** So if the wind moves across a change of the clocks, the form shows the sunset's new time, and you can type over that. One that you've typed stays as it is, wherever the wind then moves. Sunrise goes the same way.
- **A typed sun is refused if a change of the clocks rules it out.** The last daylight is always within 24 hours of the wind, so the clocks have to show the sunset in that time. If they went back early on Sunday and the wind is at 17:30, then 17:55 is refused: Saturday's 17:55 would come round again on Sunday at 16:55, before the wind. A time that the clocks skip is refused too.

These must always hold:

- A form never replaces a newer forecast without telling you first.
- A new forecast's last daylight is at the sunset that its form showed.
- Recorded forecasts and completions never change, and a saved watch opens with the deadlines that it had.

## Flood levels and standby

- **A watch has up to five levels,** under **Duties**. Each has a trimmed name of 1 to 30 characters and a height from 0.00 to 30.00 m, and no two share either. Names are compared as they're spelled, so "minor" isn't "Minor". One can't be removed while a duty needs it. Every forecast is judged by the levels as they now stand.
- **A forecast's level** is the highest that its water is at or above. **A level is in force** once any forecast has reached it, and stays so when the water drops.
- **A duty that needs a level is on standby** while that isn't in force and the duty has no standing completion. It isn't counted as due now, and as a bulletin it neither supersedes nor is superseded. It gets no extra time when its level comes into force.
- **Stand down** is offered when the highest level in force is above the latest water. After a yes, forecasts older than the one that it was pressed under never again put a level in force. It's logged, and can't be undone.
- **A stand-down is recorded as it was pressed,** as a tick is. A forecast that comes in during the question still counts, and a late yes never undoes a newer stand-down. Two under the same forecast count once. Nothing is recorded if another tab has erased the watch or the forecast.
- **A change of level reopens a briefing,** up or down, even within tolerance. It reopens a sent bulletin too, unless a later one is due or sent. Tasks stay done.
- **A new watch copies the levels** with the duties, as they've been edited, even from the drill, whose levels are made up. A watch or a drill that was saved before there were levels opens with none.

These must always hold:

- No duty is on standby while the latest forecast reaches its level, and no new forecast ever puts one there.
- A duty that's past and not done is always shown as overdue or explicitly superseded, on standby too.
- Changing levels or standing down never alters a recorded forecast or completion.

## Done earlier

- **Each row that has a tick also has "Done earlier…",** which asks when the duty was done. Saving does what the tick does, with the same question and the same Undo. The row, the log and the handover note give the time of doing. After a no, the form stays open.
- **The time may be from 24 hours before the minute of saving up to that minute.** The time that the form starts with always means the minute at which it opened. The minute of saving is when Save was pressed, however long a yes then takes.
- **The log adds "Logged" and the minute of saving,** when that isn't the time of doing. Entries stay in the order in which they were made, and a watch's last entry goes by the minute of saving.
- **It's recorded under the forecast that it was done under:** the last one that had been entered by that minute. The form says so when that isn't the latest. A briefing or bulletin whose numbers have gone stale since is then reopened at once, and doesn't go under Done.
- **So two more kinds of time are refused, with a reason.** One is before the watch's first forecast, since there's none to keep. The other, for a reopened duty, is under the forecast that it was last done under or an older one, since a duty counts only once for each forecast. A duty that another tab has just made done is refused too.

These must always hold:

- No duty is recorded as done at a time that hasn't come yet.
- The log never hides that an entry was made after the fact.
- An ordinary tick is one press, and is recorded at that minute, under the forecast on the screen.
- Every completed duty keeps the exact forecast that it was done under.

## Where the brief was silent

- **Last daylight** is the last sunset at or before the earliest wind. If the wind may come at 17:00, that day's light isn't counted on. The sunset in the form is that one. It may come after midnight, as in a far northern summer. In a polar day or night, enter the working day's start and end as sunrise and sunset.
- **The highest water's time** is the earliest that the surge may peak, or the high tide just before, if the tide is falling then. So it jumps at low tide: if the drill's surge may peak at 05:03, it's 22:51 the night before, and at 05:04 it's 05:04. Always taking the high tide before would usually be hours early. **Its height** is the surge plus the highest tide in or next to the surge's range. Each is a worst case, so they may come from different tides.
- **The station's time zone** is a place, such as America/Puerto Rico, or else UTC. Abbreviations and offsets are refused, since a browser takes AST for Alaska.
- **A duty is overdue** from the minute of its deadline. So is a reopened briefing or bulletin, which is under Now even before then. A duty under Done shows no deadline of its own, since that may have moved after it was done.
- **A bulletin is superseded** once a later one is due or has gone out. That has to be in the same series, and count down to the same moment, and neither may be on standby. Nothing else is ever superseded.
- **A tick that would supersede bulletins under Next asks first,** and names just those. A no changes nothing. A yes records the tick as it was pressed, with that watch, forecast and time. It records nothing if another tab has meanwhile erased the watch, the duty or, by restarting the drill, the forecast, or has put the drill's clock back before the press. The question isn't rewritten while it's open, so a yes also supersedes an earlier bulletin that another tab has just put under Next.
- **A briefing's numbers** are the water's height and time, the earliest wind, and the last daylight if it counts down to that. They're compared with the forecast that it last went out under, so small shifts add up, and it closes again if the forecast swings back. The late end of a range reopens nothing by its timing, since people act on the earliest. A later end to the surge's range can still raise the height, by taking in another tide.
- **The record only grows.** A wrong forecast is corrected by entering another. Undo marks a completion as withdrawn, and leaves it in the log. A reopened briefing has an Undo too. It withdraws the completion that's shown, and the briefing is then judged by the one before, if there is one.
- **A tick or an Undo goes by what was on the screen,** even if another tab has just changed the watch. A duty's or a level's form warns before it replaces another tab's change.
- **A tab stays on its watch, or on the drill,** until you choose another or that watch is deleted or damaged. A new tab opens on the newest sound watch.
- **A form or a sheet closes if what it's about goes,** such as its duty or its watch. Once it has closed, for any reason, it stays closed until you ask for it.
- **A loaded file always becomes a watch of its own.** To tell copies apart, the Watches menu and the question before deleting give each one's last entry. That's the latest time at which a forecast was entered, a duty ticked, a tick undone or a stand-down pressed, in that watch's zone, or else "no entries".
- **A saved watch is damaged** if it can't be read, or the browser doesn't know its zone. It never hides or alters a sound one. All that it holds is kept, with a warning, until you delete it and say yes. A damaged drill just starts afresh.

## Limits

- **The check of a tide table's headings knows just those six words.** A table with no heading, or one that says mm, inches, pieds, Zulu or EST, is still taken as meters and station time. It doesn't read for sense, so "meters, not feet" is refused, and so is GMT in London's winter. A heading that has a digit is always refused, as a bad row if not for a word.
- **The check for missing tides goes by the 15 hours alone.** A coast whose tides really are that long is asked each time. Missing rows that leave a gap of 15 hours or less aren't noticed, and a yes takes the table as it is, so either can understate the water.
- **A time in the hour that the clocks repeat is taken the first time round,** in a forecast, a tide table or "Done earlier…". The one exception is the time that "Done earlier…" starts with, so no other minute of the second round can be entered.
- **A sunset that's typed as a.m. for p.m. is accepted** if it's after the sunrise.
- **Work can't be logged for a superseded bulletin,** or for a briefing that has closed again.
- **Changing a sent bulletin's lead can supersede the rest, with no question.** In the drill, changing Public bulletin 1 from 54 hours to 5 supersedes bulletins 2 to 7. The lead can be changed back.
- **Standing down after a mistyped surge can take a true level with it,** since it sets aside all the older forecasts. Its question does name each duty that will go on standby.
- **Deadlines are given by weekday alone, even a week ahead.** So on a Friday, "Fri 16:00" may mean next Friday.
- **A loaded file can have a duty done at a time to come,** as from a device whose clock is fast. It's shown under Done, with no warning.
- **Another tab can close a half-typed form,** with no question, by erasing what it's about.
- **Once another tab has saved, a tab whose save failed can't save again,** even with room. Its work has to be downloaded, by **Watches → Download this watch**.
- **Saved text that can't be split into watches** hides them all, with a warning. Starting another watch clears that, and moves the old text to the key `watches.unread`.
- **A file whose `next_id` is 9223372036854775807 is refused,** since it has no id left for a new duty. A saved watch that has reached that number still opens, and refuses new duties.
- **A copy of the page from before there were levels,** such as a tab that hasn't been reloaded since, drops levels, needs and stand-downs when it saves. One from before "Done earlier…" drops the earlier times, and leaves each such entry at its minute of saving.
- **Two tabs that save within milliseconds** of each other can lose one of the changes.

## The rules, and what's proved

The rules below are proved for every input, in the files of site/src that are named, except where they say "only tested". Three gaps apply to all of them:

- **The proofs stop short of the screen and of storage** (desk.stet and views/). It's only tested that the page reads what you type, gives the rules the right watch, duty, forecast and time, and shows and saves what they return and nothing else. The same goes for each question's words, and for keeping work in the drill away from real watches.
- **A question is about the watch as it was when you pressed the button.** It leaves out what another tab does while it waits.
- **A proof doesn't rule out a panic.** It's about calls that return.

The rules:

- **Deadlines use the earliest arrival.** Each duty is due exactly its lead before the earliest wind, the last daylight or the highest water. That's never later than its lead before the earliest wind, or the earliest surge peak if it counts down to the water. With the same tides and sun, a faster storm never puts a duty off, and the late end of a range never moves one. Those moments, and the water's height, are as defined above (tides.stet, forecast.stet, duty.stet). That the last daylight is at the form's sunset isn't proved, but is checked on every save (draft.stet).
- **A watch takes a forecast from the form just when** its latest is still the one that the form has seen. The page has no other way to add one to a watch, apart from the drill's advisories (watch.stet, app.stet). It's only tested that the form counts as seen just the one that it started from or last warned of, and that its warning comes first.
- **No forecast is saved from the form without a yes** if two neighboring tides are over 15 hours apart, and the time between them touches the surge's range (app.stet). Each such pair is found, and no other pair of neighbors is (tides.stet). It's only tested that the question names them, and that nothing is asked otherwise.
- **A duty that jumps into the past is overdue or explicitly superseded.** Every duty is on the checklist once, in order of deadline. One that's past and not done is under Now, or is folded under a later bulletin that's there or done, or is under Standby (checklist.stet). That a row under Standby says it's overdue is only tested.
- **An unsent bulletin is superseded just when** a later one is due or sent, and neither is on standby. A later one has the same series, counts down to the same moment, and has a later deadline. It's folded under the latest of those (duty.stet, checklist.stet).
- **A duty is on standby just when** it needs a level that isn't in force, and it has never been ticked or all its ticks are undone. So none is there while the latest forecast reaches its level, and no new forecast puts one there (watch.stet, checklist.stet).
- **A forecast's level is the highest that its water reaches.** The one that's "still in force" is the highest in force above the latest water (flood.stet, forecast.stet, watch.stet).
- **A watch never has more than five levels, or two with one name or height.** Saving a level is refused just when it would break that, or another tab has changed the level. Removing one is refused just while a duty needs it (flood.stet, watch.stet). A duty can't be saved with a level that's missing, but the check for that is only tested.
- **A stand-down lists just the duties that it would put on standby.** It can only be recorded with its own time and forecast, and is never altered or removed from its watch (stand_down.stet, watch.stet). Recording one that lists no duty is only tested, and so is its place in the log.
- **No tick supersedes a bulletin that's under Next without a yes.** A tick, for now or for earlier, lists just the bulletins that it would take from Next. It can only be recorded with its own duty, time and forecast (tick.stet). If it lists any, the page waits for a yes, and it has no other way to tick (app.stet).
- **"Done earlier…" accepts a time just when** it's within the last 24 hours, the duty isn't under Done, and a forecast had been entered by then. For a reopened duty, that forecast also has to be newer than the one that it was last done under (tick.stet).
- **An accepted time adds one entry,** with the time of doing, and the minute of saving if that differs. Its forecast is the last that had been entered by the time of doing, or the latest if that time is the present minute. No entry's time of doing is after its minute of saving (tick.stet, watch.stet). It's only tested that the log shows "Logged", and that a late yes is dropped once the drill's clock has gone back.
- **A completed briefing is reopened just when** the flood level differs, or one of its numbers has moved by more than its tolerance, either way. A sent bulletin is reopened just when the level differs and no later one is due or sent. A later one that's on standby doesn't count. Tasks stay done (duty.stet, checklist.stet). Which changes a row lists, and when it's also called overdue, are only tested.
- **Now has just what's overdue or reopened,** and Next just what's upcoming. Each duty under Done has a tick that hasn't been undone, and whose numbers aren't stale, unless a later bulletin has taken its place. Ticking a duty under the latest forecast always makes it done (checklist.stet).
- **Every completed duty keeps the exact forecast that it was recorded under,** tide table and all. Short of deleting the watch or restarting the drill, nothing removes or alters a forecast or a completion, except that Undo marks one completion as withdrawn, for good. A tick adds just its own completion (watch.stet, shelf.stet, drill.stet).
- **A change touches only what it names.** Each one that the page asks for in a real watch is applied (shelf.stet), though in the drill that's only tested. Adding, changing or removing a duty or a level does just that. A change to a duty is refused just when another tab has changed it, or its level is found to be missing. Adding a duty never runs past the last id. A new watch has just the duties and levels that it was given (watch.stet). Adding, changing or deleting a watch leaves the others as they were, sound or damaged, and no change alters a damaged one (shelf.stet).
- **Deleting a watch, removing a duty or a level, standing down and restarting the drill each wait for a yes.** Only seven functions of desk.stet save anything (app.stet). These, a tick's or a forecast's wait for its yes, and the one way to add a forecast, rest on Stet's experimental model of a page.

These are checked at run time, whenever a forecast is entered, or a watch is read from a file or from storage: numbers are within their limits, tides take turns and cover the surge, and a forecast's times lie within a week. A watch that's read also has to have each completion's and stand-down's forecast, no duty done after it was logged, each duty's level, levels that keep their rules, and a zone that the browser knows.

The rest is only tested. That includes reading forecasts, tide tables and files; which tide may follow which; a watch's last entry; time zones and changes of the clocks, with the sun's times and the time that "Done earlier…" starts with; keeping closed forms closed; saving, telling damaged watches from sound ones, and sharing between tabs; and all that's drawn or copied. model.tests also compares the checklist with a plain model of levels, standby, reopening and earlier times, over drawn steps.

## The code

The rules are in tides, flood, forecast, duty, watch, shelf, checklist, tick and stand_down, which have no vars or views. desk.stet holds the state, saved_text.stet reads and writes it, and views/ draws it.

The page uses Stet's look, data_table, dialog, menus, tabs, toasts, tooltips, combobox, uploads and icons. It leaves out these parts:

- **sortable,** since deadlines set the order.
- **zoomable,** since the timeline fits the whole storm, and scrolls sideways on a phone.
- **diff_view,** since what changes between forecasts is a few numbers and not text.
- **panes and shortcuts,** since there's nothing to resize, and the few commands are used hours apart.
- **undo,** which would take entries out of the log.
- **relative_time,** which follows the real clock and not the drill's.
