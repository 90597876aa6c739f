# Reviews

## 2027-01-09, of commit 3728269

I used the built site in Chromium, with a mouse, touch, keys and the real clipboard.

- Nearly 500 random clocks of up to five chimes, with rests, repeats, locks and rooms, against a
  separate brute-force model. The barrel, the chart, the cards, the sheet and each refusal agreed,
  and each plan gave the steps that it promised.
- Ten full chimes, with 30 quick edits while the plan was worked out. Ten chimes that begin alike.
- Odd names, damaged links, two tabs, reloads, a killed browser, double clicks and 200 Undos.
- Days with chimes at 06:00, midnight and 05:59, copying during a chime, and 1,500 random presses.
- The sideways arrows, at 19 widths from 280 to 1920 pixels.

I didn't listen to the sound, or try another browser.

### Bugs

1. **Typing a room and then pressing Copy pinning sheet can do nothing, and leaves an older sheet on
   the clipboard.**
   - Input: open the castle at 1280 × 800, and copy its sheet. Type 33 for the room, and press Enter.
     Type 45 over it, and without pressing Enter, scroll down and click **Copy pinning sheet** once.
   - Right answer: a sheet that begins `Barrel: 45 steps`, and a message that it was copied. A room
     takes effect on leaving the field, and the button has to say that it has copied, or why not.
   - What it did: the room became 45, and the button jumped 270 pixels from under the pointer.
     Nothing was copied and nothing was said. Pasting gave the old `Barrel: 39 steps`, which is the
     wrong sheet for that barrel.
   - It happens the other way too. In a fresh castle, type 33 and click the button: it never says
     that the chimes are 6 steps over. Both ways were also seen at 1920 × 1080, and by touch at
     390 × 800. With Enter pressed first, the button works.
2. **Just after a browser crash, a link is dropped without a word.** This is minor, since nothing is
   lost.
   - Input: in a fresh browser, start from the nursery wing. Wait 8 seconds, rename its first chime
     to Mine, wait 10 more, and kill the browser. Start it again at a link to another clock.
   - Right answer: the page asks "Open the chimes in this link?", as README.md says that it does when
     you have chimes of your own.
   - What it did: it ended on Mine and the nursery's other chimes, with no question, no message and
     nothing to undo. The link was gone from the address.

### For the owner to decide

These are all as README.md says, but could cost someone a surprise at the bench, or a lock.

- **A sheet with a room may look nothing like the chart.** With a room of 40 or more, each of the
  castle's chimes starts somewhere else: Lunch is at 9 in the chart, and at 27 on the sheet. The
  Westminster and nursery sheets also differ from their charts once there's a step to spare. Only a
  ten-second message says so, and the sheet doesn't. Someone who pins from the sheet and marks the
  starts from the chart gets the wrong tunes. Should the warning stay in view?
- **"The chimes fit" doesn't mean that there's a sheet, or that the spare steps are blank.** With room
  3, `C G C G C` fits "with 1 step spare", but has no sheet, and no plan is offered. With room 4 it
  has "2 steps spare", and its sheet pins all four. Should the words by the room say so?
- **Locked rests can go without warning.** Lock both rests of `C - - G`, and clear the G on the grid.
  That leaves `C`, with no locks. Undo brings them back.
- **Typing can unlock a note that wasn't touched.** Lock note 2 of `G G A`, and delete the first G in
  the Notes field. That leaves `G A` with no lock, whereas removing note 1 on the grid keeps it.

## 2027-01-09, a second review, of commit daeec70

The program hasn't changed since the review above, so its bugs are still open. I used the built site
in Chromium, and looked where that review didn't.

- Over 500 random clocks of six to ten chimes, with rests, repeats and locks, against a separate
  model. The barrel's size, the cards' savings, about 3,500 sheets, 183 refusals and what 488 plans
  left all agreed. No press of Copy pinning sheet took over 20 ms.
- Whole days on the real audio clock, with pauses and changes of speed. Each bell was struck once,
  in order.
- Storage that's full or denied, a frozen tab, Back to a cached page, closing just after a change,
  and reloading one tab while typing in another. Only what the page said it couldn't save was lost.
- A worker that's missing or damaged, times typed key by key, Ctrl+Z in and out of fields, a wide
  finger on the arrows, and high contrast.

I didn't listen to the sound, or try another browser.

### Bugs

1. **Ctrl+Z after adding a chime erases the room, and the next sheet is for the wrong barrel.**
   - Input: open the castle, type 45 for the room, and press Enter. Click **Add a chime**, and press
     Ctrl+Z to take it back. Click **Copy pinning sheet**.
   - Right answer: the new chime goes, as it does with the Undo button, or at worst nothing happens.
     The room stays 45, since it wasn't the last change, and the sheet begins `Barrel: 45 steps`.
   - What it did: the chime stayed. The cursor jumped from its name to the room, and emptied that
     field, beside the words "The chimes fit, with 6 steps spare." The click then made it no limit.
     The page said "Copied the pinning sheet.", and the sheet began `Barrel: 39 steps`.
   - The loss is saved. The Undo button brings the room back, if it's noticed before a reload.
   - Ctrl+Z also empties the room from the At field just after a time is changed, and from the Notes
     field after a press on the grid. Neither of those changes is undone.
2. **A change cuts off a chime that's rung alone, and doesn't start it over.** This is minor, and it
   may be README.md that should give way.
   - Input: in the castle, press **Ring it** for Open the gates. After two bells, lock note 1.
   - Right answer: C E, and then the whole tune, as in the day. README.md says "A room or a lock,
     like any change, starts over the chime that's ringing."
   - What it did: it struck C E, and stopped.

### For the owner to decide

- **A flat is read as an extra bell.** Type `F G A Bb C'`, and the chime is `F G A B B C'`, on the
  sheet too. `Eb` becomes `E B`. Nothing is said, whereas `F#` gets "There's no “#” bell". Should a
  flat be refused in the same way?
- **A refused room can go unseen, while the sheet is copied for the old one.** At 390 × 800, type
  `48 steps` for the castle's room, scroll down without pressing Enter, and tap **Copy pinning
  sheet**. The page says "Copied the pinning sheet.", for 39 steps. The refusal is 500 pixels above
  the screen. Should that press say so too?
- **The note grid's bell letters scroll away on a phone.** At 390 pixels, one press of its arrow
  leaves eight rows with no names, so notes 13 to 16 are set by counting rows.
- **If the worker's download stalls, there are no cards and no plan.** After 20 seconds the page
  still said "Trying every single-note edit…". It only does the work itself if the download fails.
