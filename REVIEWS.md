# Reviews

## January 8, 2027, at e844b5f

Two bugs, both with two tabs. None was found in how days are judged. Dates below are in 2027, when March 1 is a Monday.

**Tried,** on the built page in Chromium, with a clock that could be moved:

- About 2,700 random steps through the page's controls: habits, schedules, targets, backfilling, starting earlier, pauses, the week's first day, Undo and new days, in three time zones. After each, the wall, the scores, the streaks, what must happen today and a weekly card's figures matched a separate model of README.md's rules.
- Odd numbers, dates typed key by key, double clicks, nine device languages, the clock going back, and close labels at 390, 720 and 1280 pixels.
- Backups that were cut short, doubled, out of order or restored twice. Unreadable habits, an older example, full storage, two tabs, and the build from before "Weeks start on".
- Thirty habits over ten years, with 60 schedules each and 200 pauses. A check mark took 0.7 seconds, and choosing Sunday 1.8.

### Bugs

**1. Saving a habit's form moves another tab's planned schedule to a day that nobody chose, and that can end a streak.**

- Input: Swim is 3 times a week from March 1, and is checked off on the 1st and 2nd. On the 3rd, open its form in tab A. In tab B, change it to "Every day" from March 15, and save. In tab A, which still shows 3 times a week, give it a target of 20 laps, and save.
- Right: "Every day" doesn't apply before the 15th, or else the save is refused. README.md says that a form "saves only what was edited in it, so another tab's edits to the rest are kept". Neither form asked for a swim on the 3rd.
- Seen: with no message, Swim becomes "20 laps · Every day" from March 3, and "Can wait until Sunday" becomes "Due today". On the 4th, the 3rd is missed, and the streak has gone from 2 to 0.
- It also happens when only the date was edited. With "Every day" planned for March 8, open the form in A, put the plan off to the 22nd in B, and then add a target in A. The plan is back on the 8th, and on the 10th, the 8th and 9th are missed.

**2. After one failed save, a tab can stop saving for good, though there's room again, and its check marks are lost.**

- Input: a daily habit from March 1, which is checked off on the 1st, is open in two tabs on the 6th. Fill the site's storage. In tab A, check off the 2nd, and dismiss "Your changes couldn't be saved on this device". Free the storage. In tab B, check off the 3rd. In tab A, check off the 4th and the 5th, wait a minute, and reload.
- Right: the 4th and the 5th are saved, or the page says that they weren't. README.md says that everything is saved in the browser, and that a backup first calls for what other tabs have saved. If tab B does nothing, A does save the 2nd, 4th and 5th.
- Seen: tab A draws them as done, with no notice, above "Your habits are saved in this browser". After the reload, which asks nothing, only the 1st and 3rd are done. A backup from A just before the reload has the 2nd, 4th and 5th, and lacks the 3rd.

### For the owner to decide

1. **Should the page keep saying that it isn't saving?** Once that notice is dismissed, later failed saves show nothing, even with one tab. Full storage is rare, but a tab that has been open since before "Weeks start on" couldn't save either, once the new page had saved. README.md says instead that such a tab drops the choice. I saw that only after going back to the old build and reloading. A habit of once a week, done on March 7 and 20, then gained a miss on the 14th, and choosing Sunday again didn't mend it.
2. **Should choosing Sunday judge earlier days afresh?** This is README.md's open question, and the ticket's own swimmer can meet it. Swim is 3 times a week, and is done on March 2, 4, 6, 7, 9, 11, 15, 16 and 17. Choose Sunday on the 17th. All three weeks read "3 of 3", but Sunday the 14th is missed, and the streak is 3 and not 9.
3. **Should a late choice be able to cause a miss, or excuse one?** Swim is once a week, and on Saturday the 13th it "can wait until tomorrow". Choosing Sunday makes it due that day, and a swim on Sunday then leaves Saturday missed. The other way, choosing Sunday on each Sunday and Monday on each Saturday gives weeks of "0 of 1" with no miss.
4. **Should a habit that has yet to start be put off if its schedule is changed too?** On March 1, Run is daily from the 8th. Change it to 3 times a week from the 15th. It still starts on the 8th, daily, and has seven misses by the 15th. README.md gives this rule, and the card does say "Starts Mar 8".

## January 8, 2027, a second review, at 2b251d7

Four more bugs. Two are in a habit's form, and two in how the page is drawn. The code is the same as above, so bugs 1 and 2 still stand, and the numbers go on from there.

**Tried,** on the built page in Chromium, where the first review didn't look:

- Forms and the untouched example left open past midnight, and a form whose habit another tab replaces.
- Killing the browser just after a check mark, a first visit, a restore and its Undo, or a discard, and with two tabs open. Nothing was lost or came back. Also blocked storage, unreadable habits with full storage, and the Back button.
- Changing the time zone under an open page, summer time that begins or ends at midnight, New Year at both ends of the time zones, and a leap day.
- The keyboard, touch, dragging rows, the pause form's list of habits, and double clicks where another button slides under the pointer.
- Emoji, control characters and right-to-left text in names and units. A backup and a reload kept the odd ones. Also high contrast, a phone 320 pixels wide, and a weekly habit from 1970, whose check mark took 0.1 seconds.

### Bugs

**3. Putting off a schedule or a start is silently ignored if the form is saved once the old date has come, and that can end a streak.** It takes only one tab.

- Input: Swim is 3 times a week from March 1, with "Every day" planned from the 15th. It's checked off on the 1st, 3rd, 5th, 8th, 10th and 12th. At 23:00 on the 14th, open its form and change "Schedule applies from" to March 22. Save at 01:00, while the form still shows the 22nd. Swim on the 15th, and rest on the 16th.
- Right: "Every day" doesn't apply before the 22nd, or else the form says that it's too late to put it off. README.md says that a new schedule replaces the planned one, and the form says "your streak carries on". Saved before midnight, the same form gives a streak of 7 on the 17th.
- Seen: the form closes with no message, and nothing is changed. Swim is "Every day" from the 15th, and "Due today". On the 17th, the 16th is missed and the streak is 0.
- It also happens to a habit that has yet to start. Run is daily from March 8. On the night of the 7th, change that to the 15th, and save after midnight. The form closes as if it had saved, Run starts on the 8th, and it has seven misses by the 15th. README.md rules out moving a first day that has come, so this one should be refused.

**4. A form that's open for one habit can change or delete a different one, after another tab restores a backup.**

- Input: in one browser, clear the example, add Piano for every day from March 1, check off the 1st and 2nd, and download a backup. In another, clear the example and add Swim. There, on the 3rd, open Swim's form in tab A, and restore the backup in tab B. In tab A, whose form still says Swim, choose Saturdays and save.
- Right: Piano is untouched, and the form closes or is refused, as it is when another tab deletes its habit. Nobody asked to change Piano.
- Seen: with no message, Piano is on Saturdays from March 3.
- If tab A was asking "Delete “Swim”?" instead, a yes deletes Piano and its check marks, and the page says "“Swim” is deleted." Undo in tab A brings Piano back.
- It can happen with no backup, if tab A is frozen in the background. Add Swim in B, and type the name Pool into its form in A. In B, undo adding Swim, and add Stretch. Saving in A renames Stretch to Pool.

**5. In high contrast, a checked card looks unchecked, and a missed day looks like a rest day.**

- Input: turn on forced colors, as a Windows contrast theme does. I used Chromium's emulation, both light and dark. Stretch is daily from March 1, is checked off on the 1st and 6th, and is paused on the 3rd and 4th. Look at the page on the 6th, and open Stretch's record.
- Right: a check mark shows, and the verdicts can be told apart, since showing them is what the wall is for.
- Seen: Stretch's card has the same empty circle as an undone habit's, beside "Done for today". On the wall, only done days are marked. Missed, paused, due, rest, coming and unstarted days are all the same empty box. The legend has no symbols, the year is blank, and so are the form's eight colors.

**6. A Hebrew or Arabic name or unit scrambles the schedule beside it.** The habit is still judged rightly.

- Input: Read is 3 times a week, with a target of 20 and the unit עמודים. Another habit is named سباحة, and is 3 times a week.
- Right: each number stays with its own words, as in "20 pages · 3 times a week".
- Seen, from left to right: Read's card and its row have "20 3 ·", then the unit, then "times a week". The other card has "3", then the name, then "times a week".

### For the owner to decide

5. **Should two taps on a card lose the day's amount?** The whole card is its checkbox. At "12 of 20 pages", a stray tap on the name makes it 20, and tapping again to take that back makes it 0, with no message. A double click does the same. README.md gives both rules, and two Undos bring back the 12.
6. **Should restoring a backup say what it would lose?** With a streak of 20 on March 20, restoring a backup from the 2nd asks only "It has 1 habit, and takes the place of everything here". Undo works at once, but after a reload the page offers no way back to those 18 check marks.
7. **Should the offer for yesterday check off a day other than the one that it was showing?** On March 6 it offers the missed 5th. Sleep the device until the 7th, and take the offer before the page catches up. The 6th is checked off, and the 5th is still missed. README.md gives this rule.

### Smaller things

- On a touch screen under 347 pixels wide, the page's top row is wider than the screen.
- Pressing `[` on a day of the wall drops the focus, so the arrows and Space stop working there.
- After the time zone changed under an open page, its first check of the date, on the minute, still gave the old zone's day. A mouse click, a tap or a key went by the right day. A scripted click, with no pointer or key event before it, checked off the old one.
