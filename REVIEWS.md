# Reviews

## 2027-01-08, at 42e48b0

Four bugs, none of which loses saved work. Each was seen in the built page, in Chromium.

### Bugs, worst first

1. **A corrected forecast can put the last daylight an hour after the sunset that was typed.**
   - **Input:** in a watch in America/New_York, enter a forecast with the surge's peak at 2026-11-01 02:00, tides around it, sunrise 07:25 and sunset 17:55. Slip a day in the wind, giving 2026-11-01 22:00. Correct that with another forecast, whose wind is 2026-10-31 22:00, and type the sunset 17:55 again.
   - **Right:** "Sunset Sat 17:55", and "Shutter the station" due Sat 14:55, as in a watch with no slip. README says that the sunset that you enter is the last one before the wind, and that a wrong forecast is corrected by entering another.
   - **Seen:** "Sunset Sat 18:55", and the duty due Sat 15:55. Every daylight duty is an hour late, with no warning. A slip of a month (5 November for 5 October, sunset 18:35) did the same, while the forecast's own sheet still said 18:35.

2. **In the second of the hours that the clocks repeat, "Done earlier…" starts an hour ago, and can't take the present minute.**
   - **Input:** a watch in America/New_York with one forecast, on 2026-11-01. At 01:30 EST (06:30 UTC), open the form for "Call in the storm roster" and save it untouched. Tick "Brief emergency managers". At 01:35, enter a forecast whose surge is 1 m higher. At 01:50, open the form for that reopened briefing and save it untouched. Then save 01:45 for "Brief the harbor master".
   - **Right:** the field starts at the present minute, and the minute of saving is allowed (TICKET.md, 1 and 3). So the roster's entry has no "Logged", and the managers are under Done. The harbor master was briefed under Advisory 2, and should keep that (SPEC.md).
   - **Seen:** the roster is at "Sun 1 Nov, 01:30" with "Logged Sun 01:30". The managers are refused: "It was already done under the forecast of that time". The harbor master goes under Advisory 1, as the form warns, and is reopened. README says that a typed time is the first time round, but not that this goes for the form's own starting value.

3. **A tab whose save has failed can't save again once another tab has saved, and its advice doesn't work.**
   - **Input:** have two watches, and two tabs, A and B, on the newer. Fill the browser's storage to within 1,000 characters. In A, enter a forecast, which brings the warning. In B, tick a duty, which fits. In A, do as the warning says: "delete an old watch in this tab".
   - **Right:** there's room now, and README says that the page warns "until it can" save. So A saves without losing B's tick, or else says what will really help.
   - **Seen:** A's warning stays, and still blames a full browser. A new tab has the deleted watch, and lacks the forecast. Making the room in B doesn't help either. With one tab, the same advice works.

4. **A removed duty's form opens by itself.**
   - **Input:** in the drill, under Duties, remove "Shutter the station" and say yes. Then restart the drill.
   - **Right:** a fresh drill, with no form open.
   - **Seen:** "Change a duty" opens for that duty. It does no harm.

### For the owner to decide

- **Work that's done before its forecast is typed in can't be logged truly.** This is README's open question, and it's likely in the very rush that the ticket describes. A reopened briefing was given at 11:20 with new numbers, which were typed in at 12:00. "Done earlier…" refuses 11:20, and any time before the watch's first forecast.
- **A bulletin that went out, but was superseded before it was ticked, can't be logged.** The drill's bulletin 2 has no tick and no "Done earlier…", so the record says that it was never sent.
- **A tab that still runs the page from before "Done earlier…" erases the earlier times.** One tick there turned "14:30, Logged Sat 16:00" into a plain entry at 16:00, with no warning in either tab. README lists this as a limit, but the ticket says that the log never hides a late entry.
- **A loaded file can have a duty done at a time to come,** as from a device whose clock is fast. An entry ten hours ahead was shown under Done, with no warning.
- **These limits were accepted in an earlier ticket, and still bite.** A table headed "Heights in inches, EST" is taken as meters and station time. Two tabs that ticked in the same instant kept three ticks of six, with no warning. A minute's change at low tide moves the water's deadlines by 6 h 13 min. Saved text that's cut short hides every watch, and starting another clears the warning.

### Also tried, with nothing wrong

- **The proved rules,** against a model written for this review: 80 random watches, each with three tries of "Done earlier…" at the edges of the 24 hours and of a forecast's entry. Every section, question and saved entry agreed.
- **Input:** odd tide rows, decimal commas in German and French, odd storm names, and files that were cut short or broke a rule.
- **Doing it twice:** double clicks and a held Enter on ticks and on the new form, and a double click on Undo, at a desktop's width and a phone's.
- **Size:** six watches of 60 forecasts with 250 tides each, 4 MB in all. A tick took 0.1 s, and a reload under 1 s.
- **A hidden tab** kept its count of what's due. **A killed browser** kept its last ticks, though with a watch only seconds old it reopened on the drill.
