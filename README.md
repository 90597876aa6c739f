# One Barrel for Every Chime

A castle clock needs tunes for the quarters, for lunch and for feeding the swans, and has one small
pinned barrel to play them from. You write up to ten chimes, and this page overlaps them so that
endings double as beginnings. It plays a sped-up day on bells that it synthesizes, suggests one-note
edits that would shrink the barrel, and gives you a sheet to pin it from.

A barrel is a ring of **steps**. Each step has a pin for one bell, or is blank. The **seam** is where
the last step meets the first, and a tune can run on across it. Each chime is played from its own
**start mark**. The **room** is the most steps that your barrel may have.

## Running it

The page is written in Stet, and needs Node 22.15 or later. Its tests also need Chromium.

    stet run --watch     # serves the page at http://127.0.0.1:8080
    stet test --scripts  # runs the tests, and then the scripts in test/
    stet prove           # proves the claims
    stet release         # writes the site to site/dist, to be served at the top of a site

## From three chimes to a pinning sheet

1. Open the page, press **Start from**, and choose **A bare barrel**.
2. For each of these chimes, press **Add a chime**, and type its name and its notes.

   | Name | Notes |
   |-|-|
   | Dawn | `C D E G` |
   | Noon | `E G A B` |
   | Dusk | `A B - C` |

3. The totals now show 12 steps end to end, and 7 overlapped. Press **Play the day** to hear them.
4. Press **Copy pinning sheet**, by the chart of the unrolled barrel, and paste it anywhere.

```
Barrel: 7 steps
Bell C: 4
Bell D: 5
Bell E: 6
Bell F: none
Bell G: 7
Bell A: 1
Bell B: 2
Bell C': none
1. Dawn: start 4, length 4
2. Noon: start 6, length 4
3. Dusk: start 1, length 4
```

That barrel reads `A B - C D E G`. Noon plays steps 6 and 7, crosses the seam, and borrows steps 1
and 2 from Dusk. If you enter 6 for the room, the page offers a plan that fits by dropping Dawn's D.

## The rules

Each rule that's proved says so. The others are only tested, at most.

### Writing chimes

- A chime has up to sixteen notes, which you press on the grid or type. The bells are
  `C D E F G A B C'`, and `-` is a rest.
- Sharps and flats are refused. A small `b` straight after a capital from A to G is a flat, and
  every other `b` is the bell, so `bb`, `BB`, `eb` and `EB` are each two notes.
- **Proved:** Adding, changing or removing a chime leaves the others and the room as they were.
  Adding is refused only when there are ten.
- **Proved:** Setting or clearing a note on the grid changes no other, except that clearing a tune's
  last step drops the rests that led up to it, even if they're locked.

### The barrel

- **Proved:** Reading from each start mark reproduces that tune exactly, even across the seam. So
  rests take steps, even at a tune's ends or in a chime of only rests.
- **Proved:** No barrel with fewer steps could play all the tunes. It may be shorter than a tune, and
  then goes round more than once: `C G C G C` needs two steps.
- **Proved:** A tune that's inside another, or is written twice, takes no extra steps.
- The ring shows the barrel end on, with each chime's number at its start mark. Each row of the chart
  shows its chime's name and first step.
- The chart and the note grid have an arrow on each side where there's more to see. Pressing it
  scrolls by half the width.

### The room

- The room is a whole number from 1 to 160, or blank for no limit. It takes effect on Enter or on
  leaving the field. Anything else is refused with the reason, and the old room is put back.
- **Proved:** The steps that are spare or over are the difference between the barrel and the room.
- The page shows and plays the smallest barrel whatever the room, even when it's over.

### Locks

- **Proved:** The padlock above a note or a rest changes just that lock, and no note.
- **Proved:** When the grid or a card adds, drops or changes a note, the other notes that remain keep
  their locks, and the new or changed one has none.
- **Proved:** Each typed change keeps just the locks on the notes that the old and new tunes share at
  their beginning, and then, of what's left, at their end. So it can unlock a note that you didn't
  touch.

### Cards and the plan

A **card** suggests changing, adding or dropping one note. Each chime has at most one, and the page
shows the first four. While the chimes are over their room, it also offers a **plan**, which takes
one card after another.

- **Proved:** A card saves exactly the steps that it claims. That's for its edit alone, so savings
  don't add up.
- **Proved:** No card or plan silences a chime, takes it past sixteen notes, or leaves it sounding the
  same as another. Two tunes sound the same if they're equal without the rests at their ends. An edit
  may still put one tune inside a different one.
- **Proved:** No card or plan changes or drops a locked note, parts two locked neighbors, or edits a
  wholly locked chime.
- **Proved:** Within those limits, no one-note edit to a chime saves more than its card, and it has no
  card only if none saves anything. A tie goes to the smallest move in pitch, then a change to or
  from a rest, then a dropped note, and then an added one.
- **Proved:** The largest savings come first, and equal ones go by the list of chimes.
- **Proved:** Each line of a plan is the card that would then come first, shown or not, among the
  chimes that the plan hasn't yet edited. It stops as soon as the chimes fit, or when there's no such
  card.
- **Proved:** Applying a plan, or just its first lines, gives exactly the steps that were promised.
  The other chimes and the room stay as they were.
- A plan that falls short says by how much and can still be applied, and the next starts afresh. The
  page never calls a plan the shortest, or fitting impossible.
- You can hear a card or a line before you apply it, on the barrel that it would leave.
- The cards and the plan are withdrawn as soon as a tune or a lock changes, and the plan also when
  the room does. You can play and edit while new ones are worked out.
- While the chart or a card is held down, a typed room, new cards and a new plan all wait, so that
  nothing moves from under the press.

### The pinning sheet

- A sheet is laid out as in the example. Steps count from 1, and a chime with no notes is left out.
  A name stays on one line, with each run of spaces as one.
- **Proved:** The sheet's barrel plays every tune from its start mark, and each bell's list has just
  the steps with its pins, in rising order. Writing those out as text is only tested.
- **Proved:** With no limit the sheet is the chart's barrel, and with a room it has exactly that many
  steps. It's the chart with blanks at the end whenever that plays every tune.
- Blanks can break a chime that crosses the seam. The chimes are then laid out afresh to keep off the
  seam, or go all the way round if the room is too small for that.
- **Proved:** Any steps beyond those that the tunes need to keep off the seam are blank, at the end. A
  smaller room may have no blanks, even when the page says that steps are spare.
- **Proved:** A sheet is refused only if no barrel of exactly that size could play the tunes. That can
  happen when they fit: `C G C G C` has a sheet for 2 steps, for 4, and for 5 or more, but not for 3.
  The reason that's given is only tested.
- **Proved:** A sheet is said to differ just when it has a pin or a start mark that isn't the chart's.
  Otherwise the chart's start marks work on it too. It's only tested that a warning then stays by the
  chart's button, and says to take both the pins and the start marks from the sheet.
- Each press of **Copy pinning sheet** enters any typed room first. The page then says that it copied
  the sheet and whether that differs, or that the browser refused, or why there's no sheet. While a
  room's refusal is showing, it says that too, with the steps of any sheet that it copied.
- Copying a sheet saves nothing, adds nothing to Undo, and doesn't interrupt the day.

### Playing the day

- A day runs from dawn to dawn, at 06:00. A chime rings once a day, or at one quarter of each hour.
- Hourly chimes are quiet from 20:00 to 08:00. They're hurried after their first ringing, so that the
  castle's day takes under two minutes. After a change or a skip, each has its slow ringing again.
- **Proved:** A day strikes the written notes of each chime that's due, by the clock and then by the
  list, and nothing else. A chime that's rung alone strikes just its own notes.
- **Proved:** Each chime is played from its start mark, with its steps evenly spaced, and ends before
  the next begins. However the screen's frames fall, each strike is in just one, and in order.
- The clock shows a chime's time as it rings, and each hammer falls as its pin passes. Between chimes
  the hammers' tips swing clear, and the barrel winds on.
- Any change, even to the room or a lock, ends a chime that's rung alone. A day keeps its place
  through a pause, a change or a chime that's rung alone. After the last two, a chime that was cut
  short starts over.
- **Proved:** When a day is stopped, what's still to ring is just the chimes that hadn't struck their
  last bell. One that had isn't rung again until a later minute, however it's edited.
- A new chime, or one of another clock, isn't taken for one that has rung. The proofs know a chime by
  two hidden numbers, its id and its origin, and rely on the page to give each new one a fresh
  origin. Chimes from before there were origins go by their ids alone.
- The slider sets the clock in steps of five minutes, and a mark above it sets its chime's time. All
  that's due from that minute on is then rung.
- **Proved:** Once-a-day marks that are under two hours apart on the timeline get different rows.
- Each such mark shows its number above its own time and can be pressed, on a phone too. The timeline
  grows to hold them. A chime with no notes has no mark, but its place is kept.
- Tab reaches the once-a-day marks in the order that they ring, and skips the hourly ones. Each is
  announced by its chime's name and time, and Enter or Space presses it.
- **Mute** ends all sound within a tenth of a second, even a bell that was about to be struck, and the
  day and the hammers go on. After unmuting you hear only newly struck bells, at their usual loudness.
- While the browser holds the sound back, as for a phone call, the day goes on in silence. The bells
  that it misses aren't made up.

### Undo

- Undo goes back 200 changes. A room, a lock, a whole plan and a run of typing in one field are each
  one change. Undo lasts until a reload, or until another tab changes the chimes.
- Ctrl+Z and Ctrl+Shift+Z do what the Undo and Redo buttons do, wherever the cursor is. But if the
  latest thing is typing in the cursor's field that has changed nothing, such as a room that isn't
  entered yet, they take back and redo that.
- The Undo in the browser's menus acts as Ctrl+Z would in the text field that was last typed in.
  Neither it nor the keys do anything while the page is asking a question.

### Saving and links

- The chimes, their locks and the room are saved in the browser, and **Copy link** shares them. The
  examples, and saves and links from before there were locks and a room, have neither.
- A link or an example asks before it replaces any work of your own, even just after a crash.
- A save or a link that's damaged or breaks a limit is refused, and the page says so.

## What is proved, and what is only tested

The claims are in site/src/rules, and hold for up to ten tunes of up to sixteen notes. They cover the
answers that are worked out. That the page shows, plays and saves those answers is only tested.
Pinning a barrel is also proved never to crash or hang, if the browser has stack for a search ten
calls deep. The other proofs say only that an answer is right when there is one.

The page's tests use it as a person would, by mouse, finger and key. They check the chart's labels on
screens from 390 to 1280 pixels wide, and the timeline's marks from 280. They find the rhythm even to
a millisecond at each speed, at 40 frames a second or more.

The scripts in test/ open the built site in Chromium:

- loudspeaker.mjs records its sound on a simulated clock. Each bell has to be audible and within 0.5%
  of its pitch, and three very busy days mustn't clip. With audio buffers of up to 20 ms, a tune has
  to keep its rhythm to 2 ms, and start within 80 ms of its first hammer. Mute has to leave every
  sample zero, and the next bell within 2% of its usual loudness.
- fullest.mjs plays and edits ten full chimes while their plan is worked out, which takes about a
  second and a half.
- sheet.mjs copies the sheets of ten full chimes, which take under 50 ms, and has the browser refuse.
- crash.mjs and link.mjs kill the browser after a change, and then reopen the page or a link.
- undo.mjs gives the browser's own Undo command.

No test judges whether the bells sound good, or uses a real sound device.

## Known limits

- Stet's pages are experimental, and this one has only been tried in Chromium.
- On a phone, the grid's bell letters scroll away with it.
- A phone may capitalize a flat, which is then read as two notes.
- If the worker's download stalls, there are no cards and no plan. If it fails outright, the page
  does that work itself, and pauses for it.
- While the Notes field is refusing what was typed, a sheet is for the last tune that it took.
- Below 40 frames a second, a bell can be late by less than a frame. At 30, that's about 3 ms.

## How it works

Tunes that lie inside others are set aside. What's left is a traveling salesman's round trip, where
the distance from one tune to the next is the number of its notes that the next can't supply, and
route.stet solves that exactly. Workers solve it again for every possible edit, to find the cards and
each line of a plan.

To keep chimes off the seam, the trip gets one more stop, an empty tune that nothing can overlap. If
that trip is too long for the room, exact_trip.stet searches the orders and the lesser overlaps for
one of just the room's length.

In site/src, rules/ has the plain functions with their proofs and tests, state/ has the page's vars,
views/ draws them, and tests/ has the page's tests by subject. A change goes from state/editing.stet
through history.stet to saving.stet, and the views read it back from workshop.stet. The tests' shared
helpers are in rules/samples.tests and tests/helpers.tests, and the scripts' are in test/in_tab.mjs.

The page uses Stet's look, icons, menus, dialog, toasts, tooltips, shortcuts and extra/undo. It
leaves these parts:

- extra/data_table doesn't fit, since the note grid and the chart are pictures of music, with no
  records to sort, and a plan is a list whose order can't change.
- extra/sortable isn't needed, since the page chooses the order round the barrel.
- extra/zoomable isn't needed, since the chart only scrolls sideways.
- widgets/list_keys isn't needed, since each lock is an ordinary button with its own Tab stop.
- `shortcuts.Listener` leaves Ctrl+Z in a field to the browser, so that widget only names the keys.
- `dialog.confirm` declines by itself when a link is pasted into an open tab, so the page asks with an
  `AlertDialog` instead.
