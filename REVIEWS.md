# Reviews

## 2027-01-09, after the merge ticket

**No bug found.** Tried on the built page in headless Chromium, and in page tests that aren't
committed. It wasn't tried on a real phone, or in another browser.

- 60 random shoots, at all five rates, with overlapping clips, midnight, unwatched spans and
  kept-out shots. The sheet's stretches, the reel and the ranking matched a separate model that
  counts seconds and frames: at first, after each of two merges, and after Undo, Redo and a reload.
- A merge in a rolling shot with an unwatched span, then a late Undo and Redo through it. Killing
  the browser just after a merge and a withdrawal lost neither, and the time away was blocked.
- Double clicks and taps on Merge, on whom to keep and on Confirm. Names such as `=1+1`, `Not
  watched`, emoji, Hebrew and two spellings of é. The clip name and the label at 390 by 800.
- 200 shots with 20,000 marks, and one four-hour shot with 3,000. The slowest step, the reel, took
  about two seconds.

### For the owner to decide

README.md allows each of these, but they could hurt a user. All were seen, and the worst is first.
Those that name people begin with the sample.

1. **"No release" forgets a limit, and a later step clears what was refused.** Voice only against
   Picture only becomes No release, which then counts as never having been asked.
   - Mark Priya as Picture only, back up, and mark her as Voice only. Open the backup, and she has
     No release. Open the same file again, and she's Picture only, with no warning. Her picture at
     0:44–0:56 of shot 1 is cleared.
   - Mark June and Henrik as Signed, and back up. Mark June as Picture only and Henrik as Voice
     only, merge Henrik into June, and open the backup. Both are Signed, and shot 3 has 1:36
     cleared. Without the merge, both keep their limits and it has 0:26.
   - Mark June as Picture only and Henrik as Signed. Merge June and then Henrik into Priya, who's
     Voice only, and she's Signed. Merge them in the other order, and she has No release.
2. **Opening an older backup and then a newer one lifts refusals.** Back up. Add Ann, mark her and
   Walter as Signed, and back up again. Mark Ann as Withdrawn and Walter as Voice only. Open the
   first backup and then the second, and both are Signed. The first question says "What's been
   refused there is kept" if anyone else will differ, and names neither of them.
3. **A backup from before people had identities lifts a merged person's withdrawal.** With such a
   backup that has Henrik as Signed, merge him into June, mark June as Withdrawn, and open it. June
   is Withdrawn, but Henrik is back as Signed.
4. **Emptying a timecode puts blocked frames in the reel, with no warning.** Give shot 2 the clip
   name and timecode of shot 1. The reel has just 10:00:00:00 to 10:00:14:00 of shot 1, since Walter
   is in the rest. Empty shot 2's timecode, and it has 0:54 of shot 1 again.
5. **A signature can go to a namesake in another shoot.** A tab shows a shoot with an undescribed
   "Person 1", and misses another tab starting a new shoot with its own "Person 1". Choose Signed in
   the first tab. The new shoot's person is Signed, and nothing is refused.
6. **A late Undo can lengthen a shot.** Cut at 0:03, Undo and Redo seven seconds later, and Undo
   twelve seconds after that. The shot is 0:10, and the added seconds aren't marked as unwatched.
7. **A long toast covers Cut on a phone.** At 390 by 800, merge someone who's in 150 shots while
   another rolls. The toast lists every number, and hides Cut until it goes or is dismissed. With
   200, it runs off the bottom of the screen, where its figures are.
8. **A merged name stays in a backup's text.** The ticket says that it's gone from every download.
   After Henrik is merged into June, her identities include `Last Day at Café Marisol/5/Henrik`.
   That's so only for people from the sample or an older save, and the page never shows it.
