# Reviews

## January 8, 2027, at e844b5f

Two bugs, both with two tabs. None was found in how days are judged. Dates below are in 2027, when March 1 is a Monday.

**Tried,** on the built page in Chromium, with a clock that could be moved:

- About 2,700 random steps through the page's controls: habits, schedules, targets, backfilling, starting earlier, pauses, the week's first day, Undo and new days, in three time zones. After each, the wall, the scores, the streaks, what must happen today and a weekly card's figures matched a separate model of README.md's rules.
- Odd numbers, dates typed key by key, double clicks, nine device languages, the clock going back, and close labels at 390, 720 and 1280 pixels.
- Backups that were cut short, doubled, out of order or restored twice. Unreadable habits, an older example, full storage, two tabs, and the build from before "Weeks start on".
- Thirty habits over ten years, with 60 schedules each and 200 pauses. A check mark took 0.7 seconds, and choosing Sunday 1.8.

### Bugs

**1. Saving a habit's form moves another tab's planned schedule to a day that nobody chose, and that can end a streak.**

- Input: Swim is 3 times a week from March 1, and is checked off on the 1st and 2nd. On the 3rd, open its form in tab A. In tab B, change it to "Every day" from March 15, and save. In tab A, which still shows 3 times a week, give it a target of 20 laps, and save.
- Right: "Every day" doesn't apply before the 15th, or else the save is refused. README.md says that a form "saves only what was edited in it, so another tab's edits to the rest are kept". Neither form asked for a swim on the 3rd.
- Seen: with no message, Swim becomes "20 laps · Every day" from March 3, and "Can wait until Sunday" becomes "Due today". On the 4th, the 3rd is missed, and the streak has gone from 2 to 0.
- It also happens when only the date was edited. With "Every day" planned for March 8, open the form in A, put the plan off to the 22nd in B, and then add a target in A. The plan is back on the 8th, and on the 10th, the 8th and 9th are missed.

**2. After one failed save, a tab can stop saving for good, though there's room again, and its check marks are lost.**

- Input: a daily habit from March 1, which is checked off on the 1st, is open in two tabs on the 6th. Fill the site's storage. In tab A, check off the 2nd, and dismiss "Your changes couldn't be saved on this device". Free the storage. In tab B, check off the 3rd. In tab A, check off the 4th and the 5th, wait a minute, and reload.
- Right: the 4th and the 5th are saved, or the page says that they weren't. README.md says that everything is saved in the browser, and that a backup first calls for what other tabs have saved. If tab B does nothing, A does save the 2nd, 4th and 5th.
- Seen: tab A draws them as done, with no notice, above "Your habits are saved in this browser". After the reload, which asks nothing, only the 1st and 3rd are done. A backup from A just before the reload has the 2nd, 4th and 5th, and lacks the 3rd.

### For the owner to decide

1. **Should the page keep saying that it isn't saving?** Once that notice is dismissed, later failed saves show nothing, even with one tab. Full storage is rare, but a tab that has been open since before "Weeks start on" couldn't save either, once the new page had saved. README.md says instead that such a tab drops the choice. I saw that only after going back to the old build and reloading. A habit of once a week, done on March 7 and 20, then gained a miss on the 14th, and choosing Sunday again didn't mend it.
2. **Should choosing Sunday judge earlier days afresh?** This is README.md's open question, and the ticket's own swimmer can meet it. Swim is 3 times a week, and is done on March 2, 4, 6, 7, 9, 11, 15, 16 and 17. Choose Sunday on the 17th. All three weeks read "3 of 3", but Sunday the 14th is missed, and the streak is 3 and not 9.
3. **Should a late choice be able to cause a miss, or excuse one?** Swim is once a week, and on Saturday the 13th it "can wait until tomorrow". Choosing Sunday makes it due that day, and a swim on Sunday then leaves Saturday missed. The other way, choosing Sunday on each Sunday and Monday on each Saturday gives weeks of "0 of 1" with no miss.
4. **Should a habit that has yet to start be put off if its schedule is changed too?** On March 1, Run is daily from the 8th. Change it to 3 times a week from the 15th. It still starts on the 8th, daily, and has seven misses by the 15th. README.md gives this rule, and the card does say "Starts Mar 8".
