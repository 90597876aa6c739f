# Reviews

## 2027-01-09, of commit 3728269

I used the built site in Chromium, with a mouse, touch, keys and the real clipboard.

- Nearly 500 random clocks of up to five chimes, with rests, repeats, locks and rooms, against a
  separate brute-force model. The barrel, the chart, the cards, the sheet and each refusal agreed,
  and each plan gave the steps that it promised.
- Ten full chimes, with 30 quick edits while the plan was worked out. Ten chimes that begin alike.
- Odd names, damaged links, two tabs, reloads, a killed browser, double clicks and 200 Undos.
- Days with chimes at 06:00, midnight and 05:59, copying during a chime, and 1,500 random presses.
- The sideways arrows, at 19 widths from 280 to 1920 pixels.

I didn't listen to the sound, or try another browser.

### Bugs

1. **Typing a room and then pressing Copy pinning sheet can do nothing, and leaves an older sheet on
   the clipboard.**
   - Input: open the castle at 1280 × 800, and copy its sheet. Type 33 for the room, and press Enter.
     Type 45 over it, and without pressing Enter, scroll down and click **Copy pinning sheet** once.
   - Right answer: a sheet that begins `Barrel: 45 steps`, and a message that it was copied. A room
     takes effect on leaving the field, and the button has to say that it has copied, or why not.
   - What it did: the room became 45, and the button jumped 270 pixels from under the pointer.
     Nothing was copied and nothing was said. Pasting gave the old `Barrel: 39 steps`, which is the
     wrong sheet for that barrel.
   - It happens the other way too. In a fresh castle, type 33 and click the button: it never says
     that the chimes are 6 steps over. Both ways were also seen at 1920 × 1080, and by touch at
     390 × 800. With Enter pressed first, the button works.
2. **Just after a browser crash, a link is dropped without a word.** This is minor, since nothing is
   lost.
   - Input: in a fresh browser, start from the nursery wing. Wait 8 seconds, rename its first chime
     to Mine, wait 10 more, and kill the browser. Start it again at a link to another clock.
   - Right answer: the page asks "Open the chimes in this link?", as README.md says that it does when
     you have chimes of your own.
   - What it did: it ended on Mine and the nursery's other chimes, with no question, no message and
     nothing to undo. The link was gone from the address.

### For the owner to decide

These are all as README.md says, but could cost someone a surprise at the bench, or a lock.

- **A sheet with a room may look nothing like the chart.** With a room of 40 or more, each of the
  castle's chimes starts somewhere else: Lunch is at 9 in the chart, and at 27 on the sheet. The
  Westminster and nursery sheets also differ from their charts once there's a step to spare. Only a
  ten-second message says so, and the sheet doesn't. Someone who pins from the sheet and marks the
  starts from the chart gets the wrong tunes. Should the warning stay in view?
- **"The chimes fit" doesn't mean that there's a sheet, or that the spare steps are blank.** With room
  3, `C G C G C` fits "with 1 step spare", but has no sheet, and no plan is offered. With room 4 it
  has "2 steps spare", and its sheet pins all four. Should the words by the room say so?
- **Locked rests can go without warning.** Lock both rests of `C - - G`, and clear the G on the grid.
  That leaves `C`, with no locks. Undo brings them back.
- **Typing can unlock a note that wasn't touched.** Lock note 2 of `G G A`, and delete the first G in
  the Notes field. That leaves `G A` with no lock, whereas removing note 1 on the grid keeps it.
