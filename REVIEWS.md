# Reviews

## 2027-01-09, after the merge ticket

**No bug found.** Tried on the built page in headless Chromium, and in page tests that aren't
committed. It wasn't tried on a real phone, or in another browser.

- 60 random shoots, at all five rates, with overlapping clips, midnight, unwatched spans and
  kept-out shots. The sheet's stretches, the reel and the ranking matched a separate model that
  counts seconds and frames: at first, after each of two merges, and after Undo, Redo and a reload.
- A merge in a rolling shot with an unwatched span, then a late Undo and Redo through it. Killing
  the browser just after a merge and a withdrawal lost neither, and the time away was blocked.
- Double clicks and taps on Merge, on whom to keep and on Confirm. Names such as `=1+1`, `Not
  watched`, emoji, Hebrew and two spellings of é. The clip name and the label at 390 by 800.
- 200 shots with 20,000 marks, and one four-hour shot with 3,000. The slowest step, the reel, took
  about two seconds.

### For the owner to decide

README.md allows each of these, but they could hurt a user. All were seen, and the worst is first.
Those that name people begin with the sample.

1. **"No release" forgets a limit, and a later step clears what was refused.** Voice only against
   Picture only becomes No release, which then counts as never having been asked.
   - Mark Priya as Picture only, back up, and mark her as Voice only. Open the backup, and she has
     No release. Open the same file again, and she's Picture only, with no warning. Her picture at
     0:44–0:56 of shot 1 is cleared.
   - Mark June and Henrik as Signed, and back up. Mark June as Picture only and Henrik as Voice
     only, merge Henrik into June, and open the backup. Both are Signed, and shot 3 has 1:36
     cleared. Without the merge, both keep their limits and it has 0:26.
   - Mark June as Picture only and Henrik as Signed. Merge June and then Henrik into Priya, who's
     Voice only, and she's Signed. Merge them in the other order, and she has No release.
2. **Opening an older backup and then a newer one lifts refusals.** Back up. Add Ann, mark her and
   Walter as Signed, and back up again. Mark Ann as Withdrawn and Walter as Voice only. Open the
   first backup and then the second, and both are Signed. The first question says "What's been
   refused there is kept" if anyone else will differ, and names neither of them.
3. **A backup from before people had identities lifts a merged person's withdrawal.** With such a
   backup that has Henrik as Signed, merge him into June, mark June as Withdrawn, and open it. June
   is Withdrawn, but Henrik is back as Signed.
4. **Emptying a timecode puts blocked frames in the reel, with no warning.** Give shot 2 the clip
   name and timecode of shot 1. The reel has just 10:00:00:00 to 10:00:14:00 of shot 1, since Walter
   is in the rest. Empty shot 2's timecode, and it has 0:54 of shot 1 again.
5. **A signature can go to a namesake in another shoot.** A tab shows a shoot with an undescribed
   "Person 1", and misses another tab starting a new shoot with its own "Person 1". Choose Signed in
   the first tab. The new shoot's person is Signed, and nothing is refused.
6. **A late Undo can lengthen a shot.** Cut at 0:03, Undo and Redo seven seconds later, and Undo
   twelve seconds after that. The shot is 0:10, and the added seconds aren't marked as unwatched.
7. **A long toast covers Cut on a phone.** At 390 by 800, merge someone who's in 150 shots while
   another rolls. The toast lists every number, and hides Cut until it goes or is dismissed. With
   200, it runs off the bottom of the screen, where its figures are.
8. **A merged name stays in a backup's text.** The ticket says that it's gone from every download.
   After Henrik is merged into June, her identities include `Last Day at Café Marisol/5/Henrik`.
   That's so only for people from the sample or an older save, and the page never shows it.

## 2027-01-09, a second look at the same code

**Two small bugs, and neither clears refused footage.** This review left the arithmetic and merging
alone. It tried the built page in headless Chromium on Linux, with emulated touch, and with the date
changed inside the page. It wasn't tried on a real phone, or in another browser.

These went well:

- Held keys, Caps Lock, Japanese input in a note, keys after a button is disabled, double clicks on
  a menu and on Delete, and quick taps on Seen and then Heard.
- Plain HTTP, blocked storage, storage that fills and is freed, Back to a cached page, a frozen tab,
  and 100 taps while a second window kept reloading.
- Twelve sleeps in one shot, and a shot left rolling for 25 hours.
- 150 people in 200 shots, with one rolling and the processor slowed four times. A tap took 0.2
  seconds, and the slowest screen took 1.6 to open.
- A tab from before timecodes, beside a current one. It warned that it wasn't saving, and didn't
  drop the timecodes as README.md says that it would.

### Bugs

1. **A tap on Cut is ignored just after a nearby tap on End star.** On a touch screen of 390 by 800,
   Roll and star. Tap End star 4 pixels inside its left edge, and 0.3 seconds later tap Cut 4 pixels
   inside its right edge. The shot should be cut, since Cut was tapped once. The star ended, but the
   shot rolled on and nothing was said. It was cut when the taps were 0.6 seconds apart, or 12 pixels
   inside each edge. A real phone may take taps that are further apart for a double one.
2. **With a long title in Chinese or Japanese, nothing downloads.** Rename the shoot to 78 copies of
   喫, which the field allows, and tap Download a backup. It should give a file, as that's the only
   way to keep the shoot. No file was written, and the page said nothing. The same goes for the reel,
   and for the sheet from 77 characters. All three download at 76.

### For the owner to decide

README.md allows the first four, and the last review didn't list them. All were seen, starting from
the sample, and the worst is first.

1. **Opening a backup clears a refusal that was logged after it, and the question doesn't say so.**
   Back up, and add a missed mark for the man with the laptop, who declined, at 0:00–0:30 of shot 1.
   It has 0:24 cleared. Open the backup, and it has 0:54 again. The question names nobody. Rule 6
   reads as if this couldn't happen, and only Limits says that it can.
2. **A tab that once failed to save can miss a withdrawal for good.** Fill the browser's storage,
   tap June in, and free the storage. Mark Marisol as Withdrawn in a second tab, and close that. The
   first still has her as Signed, and its reel has her 1:36. It never saves again, so a shot that's
   logged there is lost at a reload. It warns that it isn't saving, but not that it's out of date.
3. **A clock that's set back while the page is closed leaves unwatched time cleared.** Sync, tap
   Walter out and Roll. Close the page at 0:03, set the clock back an hour, and open it 20 seconds
   later. Nothing is unwatched, and later taps are logged about 20 seconds early. Tap June in two
   seconds after that, and Cut. The reel has the first six seconds, though nobody watched half of them.
4. **A clock that's set forward and then put right leaves the sync wrong.** Sync at 11:00:00:00, set
   the clock forward five minutes, put it back two seconds later, and Roll. The shot is at 11:05:04
   and not 11:00:04, with no warning, so the reel points at other footage.
5. **A short blocked stretch has no red on a long shot's bar.** On a phone, in a 30-minute shot with
   the man with the laptop at 10:00–10:04, the Footage bar is all green but for a white hairline.
   His own row and the list of stretches show it.
6. **A time with no colon is read as seconds.** Correct a mark to run from 136 to 146, meaning
   1:36–1:46, and it's saved as 2:16–2:26. Timecode fields do take bare digits as pairs. In Edit
   shot, an end of 1 drops all but the first second, with no question.
7. **Some input logs nothing.** Two thumbs on two Seen buttons at once tap neither person in. The
   key for Roll and Cut does nothing with a Russian keyboard layout.

The limit on two tabs saving at once, which the owner has already accepted, is real too. When a
script made both save in the same instant, two of five withdrawals were lost after their toast.

## Mended since these reviews

- From the first review, gap 1. For gap 2, the first question now names what will be lost.
- From the second, both bugs, and the two thumbs of gap 7. For gap 1, rule 6 now says that it can
  happen.
