# Reviews

## 2027-01-08, second review, at 55c912f

One harmless bug, and no lost work or panic. This review looked where the one below didn't, in the built page, in Chromium. The code is unchanged since then, so that review's four bugs are still open.

### Bug

1. **A forecast's sheet opens by itself after the drill is restarted.** It's like bug 4 below, but in another dialog.
   - **Input:** open the drill in two tabs, A and B. In A, press Next advisory, and open Advisory 13 under Forecasts. In B, restart the drill, which closes A's sheet. In A, press Next advisory.
   - **Right:** the advisory comes in and nothing opens, since nobody asked for its sheet.
   - **Seen:** the sheet for Advisory 13 opens over the page.

### For the owner to decide, worst first

Each of these follows README's rules unless it says otherwise, and each was seen in a fresh drill, apart from the handover note's.

- **A briefing with stale numbers can hide under Done, and can't be logged.** Press "Briefed again" for the emergency managers. An hour on, enter a surge of 2.60, which reopens it, and brief them on 4.22 m without ticking. Two hours on, enter 1.80 again. The row closes as "Done Mon 11:00 under Advisory 12", with no tick and no "Done earlier…", though the managers last heard 4.22 m. That's the rush that the ticket describes.
- **A forecast's form that was left open undoes another tab's forecast.** In A, open New forecast and change only the surge. In B, save an earliest wind of Tue 16:00. A is told only that its name is taken. Renamed and saved, it puts the wind back to Wed 04:00, and the last daylight 24 hours later. A changed tide table is put back too. The forms for duties and levels do warn of another tab's change.
- **A tide table that lacks a high and the low after it is accepted, and understates the water.** Enter a surge of 1.90, and delete the rows for Wed 11:17 and 17:30. The water is 3.37 m and not 3.52 m, so "Close the coast road" stays on standby. The gap is 18 h 39 min in a table whose others are all 6 h 13 min.
- **A sunset that's typed as a.m. for p.m. is accepted, if it's after the sunrise.** With the wind at Wed 12:00 and the sunrise at 06:50, give 07:20 for 19:20. "Shutter the station" moves from Tue 16:20 to Wed 04:20, in the dark. The form's preview gives neither the last daylight nor the wind.
- **Changing a sent bulletin's lead can supersede all the rest, with no question.** Change Public bulletin 1 from 54 hours to 5. Bulletins 2 to 7 leave Now and Next, and are listed under Done. A tick would have asked first. The lead can be changed back.
- **One stray Undo can't always be put right.** Undo Public bulletin 1. Nothing is asked, and it's superseded at once, with no button. While that lasts, the record says that it was never sent.
- **A mistyped surge can't be cleared without standing down a true level.** Enter surges of 2.00, 1.80, 18 and 1.80. Major is then in force from the slip, and Stand down also takes Moderate, which a true forecast had reached. The question does name both duties.
- **The handover note gives deadlines by weekday alone.** On Fri 8 Jan at 08:18, with the wind at Fri 15 Jan, 20:00, it says "Recall field crews: due Fri 16:00", which reads as today.
- **Another tab can close a half-typed form unasked,** by removing its duty, deleting its watch, or restarting the drill while a level that was added there is being changed. README says that the page asks before such work is lost, and gives no exception.

### Also tried, with nothing wrong

- **What's drawn:** 360 random ticks, Undos, forecasts, stand-downs and changes to duties and levels, from two tabs. At 60 checks, both tabs' panes and timelines matched a new tab's, and each duty had one place on the checklist.
- **The browser:** a tab that was frozen, or left and reached again by Back, showed the other tab's forecast. With storage blocked, the page worked and warned. Over plain HTTP, it saved, and copied the note. It followed the device's clock forward and back.
- **Places:** seven languages, seven devices' zones, and changes of the clocks in Havana, Santiago, Nuuk and Lord Howe. A time that the clocks skip is moved forward, so 02:15 in New York becomes 03:15.
- **Input:** "1,5" in English is refused, and never read as 15. Tides below zero round up. Tide files with a byte order mark or seconds load, and those that are empty, doubled, cut within a row, Latin-1 or UTF-16 are refused.
- **Controls:** repeated Escapes in an edited form, double clicks and taps on Save forecast, forms by keyboard, screens of 320 by 568 and 740 by 340, a menu of 18 watches, and changing watch on the log's third page.

## 2027-01-08, at 42e48b0

Four bugs, none of which loses saved work. Each was seen in the built page, in Chromium.

### Bugs, worst first

1. **A corrected forecast can put the last daylight an hour after the sunset that was typed.**
   - **Input:** in a watch in America/New_York, enter a forecast with the surge's peak at 2026-11-01 02:00, tides around it, sunrise 07:25 and sunset 17:55. Slip a day in the wind, giving 2026-11-01 22:00. Correct that with another forecast, whose wind is 2026-10-31 22:00, and type the sunset 17:55 again.
   - **Right:** "Sunset Sat 17:55", and "Shutter the station" due Sat 14:55, as in a watch with no slip. README says that the sunset that you enter is the last one before the wind, and that a wrong forecast is corrected by entering another.
   - **Seen:** "Sunset Sat 18:55", and the duty due Sat 15:55. Every daylight duty is an hour late, with no warning. A slip of a month (5 November for 5 October, sunset 18:35) did the same, while the forecast's own sheet still said 18:35.

2. **In the second of the hours that the clocks repeat, "Done earlier…" starts an hour ago, and can't take the present minute.**
   - **Input:** a watch in America/New_York with one forecast, on 2026-11-01. At 01:30 EST (06:30 UTC), open the form for "Call in the storm roster" and save it untouched. Tick "Brief emergency managers". At 01:35, enter a forecast whose surge is 1 m higher. At 01:50, open the form for that reopened briefing and save it untouched. Then save 01:45 for "Brief the harbor master".
   - **Right:** the field starts at the present minute, and the minute of saving is allowed (TICKET.md, 1 and 3). So the roster's entry has no "Logged", and the managers are under Done. The harbor master was briefed under Advisory 2, and should keep that (SPEC.md).
   - **Seen:** the roster is at "Sun 1 Nov, 01:30" with "Logged Sun 01:30". The managers are refused: "It was already done under the forecast of that time". The harbor master goes under Advisory 1, as the form warns, and is reopened. README says that a typed time is the first time round, but not that this goes for the form's own starting value.

3. **A tab whose save has failed can't save again once another tab has saved, and its advice doesn't work.**
   - **Input:** have two watches, and two tabs, A and B, on the newer. Fill the browser's storage to within 1,000 characters. In A, enter a forecast, which brings the warning. In B, tick a duty, which fits. In A, do as the warning says: "delete an old watch in this tab".
   - **Right:** there's room now, and README says that the page warns "until it can" save. So A saves without losing B's tick, or else says what will really help.
   - **Seen:** A's warning stays, and still blames a full browser. A new tab has the deleted watch, and lacks the forecast. Making the room in B doesn't help either. With one tab, the same advice works.

4. **A removed duty's form opens by itself.**
   - **Input:** in the drill, under Duties, remove "Shutter the station" and say yes. Then restart the drill.
   - **Right:** a fresh drill, with no form open.
   - **Seen:** "Change a duty" opens for that duty. It does no harm.

### For the owner to decide

- **Work that's done before its forecast is typed in can't be logged truly.** This is README's open question, and it's likely in the very rush that the ticket describes. A reopened briefing was given at 11:20 with new numbers, which were typed in at 12:00. "Done earlier…" refuses 11:20, and any time before the watch's first forecast.
- **A bulletin that went out, but was superseded before it was ticked, can't be logged.** The drill's bulletin 2 has no tick and no "Done earlier…", so the record says that it was never sent.
- **A tab that still runs the page from before "Done earlier…" erases the earlier times.** One tick there turned "14:30, Logged Sat 16:00" into a plain entry at 16:00, with no warning in either tab. README lists this as a limit, but the ticket says that the log never hides a late entry.
- **A loaded file can have a duty done at a time to come,** as from a device whose clock is fast. An entry ten hours ahead was shown under Done, with no warning.
- **These limits were accepted in an earlier ticket, and still bite.** A table headed "Heights in inches, EST" is taken as meters and station time. Two tabs that ticked in the same instant kept three ticks of six, with no warning. A minute's change at low tide moves the water's deadlines by 6 h 13 min. Saved text that's cut short hides every watch, and starting another clears the warning.

### Also tried, with nothing wrong

- **The proved rules,** against a model written for this review: 80 random watches, each with three tries of "Done earlier…" at the edges of the 24 hours and of a forecast's entry. Every section, question and saved entry agreed.
- **Input:** odd tide rows, decimal commas in German and French, odd storm names, and files that were cut short or broke a rule.
- **Doing it twice:** double clicks and a held Enter on ticks and on the new form, and a double click on Undo, at a desktop's width and a phone's.
- **Size:** six watches of 60 forecasts with 250 tides each, 4 MB in all. A tick took 0.1 s, and a reload under 1 s.
- **A hidden tab** kept its count of what's due. **A killed browser** kept its last ticks, though with a watch only seconds old it reopened on the drill.
