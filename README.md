# One Barrel for Every Chime

A castle clock needs tunes for the quarters, for lunch and for feeding the swans, and has one small
pinned barrel to play them from. Write up to ten chimes, and this page overlaps them so that endings
double as beginnings. It then performs a sped-up day on bells that it synthesizes, and points out
the single notes that are costing the most room.

It's written in Stet, whose pages are experimental. It has only been tried in Chromium.

    stet run --watch    # serves it at http://127.0.0.1:8080, and needs Node 22.15 or later
    stet test           # runs the tests, and with --scripts listens to the built site too
    stet prove          # proves the claims
    stet release        # writes the site to site/dist, to be served at the top of a site

## Using it

- **Play the day** runs from dawn to dawn. Drag the slider, or press a mark above it, to skip about.
- **Write a chime** on the grid, or type it as in `C E G - C'`, where `-` is a rest. It can have
  sixteen notes on eight bells, and rings once a day or at one of the quarters of each hour.
  There are no sharps or flats.
- **Read the barrel** end on, where a chime's number is its start mark, or unrolled at the foot of
  the page.
- **Shrink it** with a suggestion. Each is on a card, and you can hear it before you apply it.
- **Enter your room** beside the barrel. If the chimes are over it, the page offers a plan to fit.
- **Lock the notes** that you want spared, with the padlocks above the grid.
- **Copy pinning sheet,** by the unrolled chart, gives each bell's steps as text for the bench.
- Your chimes are saved in the browser, and **Copy link** shares them. Undo goes back 200 steps. A
  link or an example asks before it replaces chimes of your own, even just after a crash.

## The owner's rules

- **No suggestion leaves its chime sounding the same as another.** Two tunes sound the same if
  they're equal once the rests at their beginnings and ends are left off. A rest between bells
  counts. An edit may put one tune inside a different one. You may write the same tune twice by
  hand, and the second takes no room.
- **Rests at a tune's ends take room,** and so does a chime of only rests, since a tune is
  reproduced exactly.
- **A small `b` straight after a capital from A to G is a flat,** and is refused as a sharp is. Every
  other `b` is the bell. So `bb` and `BB` are two notes, and a flat that's written as `eb` or `EB` is
  read as two notes too.
- **Undo lasts until a reload,** or until another tab changes the chimes.
- **Ctrl+Z takes back only the latest change or typing that still stands,** and Ctrl+Shift+Z redoes
  it. They do what the Undo and Redo buttons do, wherever the cursor is. But if the latest thing is
  typing in the cursor's field that has changed nothing, such as a room that isn't entered yet, they
  take back and redo that. While the page is asking a question, they do nothing.
- **Each once-a-day chime's mark shows its number and can be pressed,** however close the times are,
  on a phone too. Tab reaches these marks in the order that they ring. Each is announced by its
  chime's name and time, and Enter or Space presses it. The slider moves by five minutes, and the
  hourly marks take no Tab stops.
- **Mute ends all sound within a tenth of a second,** including a bell that was about to be struck.
  The day and the hammers go on. After unmuting you hear only the bells that are struck from then
  on, at their usual loudness.
- **The room** is the most steps that the barrel may have: a whole number from 1 to 160, or nothing
  for no limit. It takes effect on Enter or on leaving the field. Anything else is refused with the
  reason, and the old room stands. The barrel is still the smallest one, and plays when it's over.
- **No card or plan changes or drops a locked note, or parts two locked neighbors.** A wholly locked
  chime is offered no edit at all. Rests can be locked like any note.
- **A lock follows its note** when others are added or dropped, and new notes are unlocked. Changing
  a locked note by hand unlocks it. Each typed change keeps the locks on the notes that the old and
  new tunes share at their beginning, and then, of what's left, at their end.
- **A plan** begins with the first card. Each next edit is the card that would then come first among
  the chimes that the plan hasn't edited, counting those beyond the four shown. It stops as soon as
  the chimes fit, or when there's no such card. One that falls short says by how much and can still
  be applied, and the next starts afresh. The page never calls a plan the shortest, or fitting
  impossible.
- **Applying a plan** gives exactly the steps that it promised, edits each chime at most once, and
  leaves no edited chime sounding the same as another. One Undo takes it all back.
- **Cards and plan are withdrawn** the moment that they're out of date. You can play and edit while
  they're worked out.
- **Setting the room or a lock is a change like any other.** It's saved, undone, carried by a link,
  and asked about before it's replaced. The examples, and earlier saves and links, have neither.
- **Each row of the unrolled chart shows its chime's name and first step,** without hovering.
- **The chart and the note grid show when there's more to the side.**
- **The pinning sheet** gives the barrel's steps, then each bell's pins from C up to C', then the
  number, name, start and length of each chime that has notes. Steps count from 1. The page says
  that it was copied, or that the browser refused, or why there's no sheet.
- **Each press of Copy pinning sheet copies a sheet for the room that then stands, or says why it
  didn't.** That includes a room that was typed and not yet entered. While a room's refusal is
  showing, the message also says that it was refused, and how many steps the sheet has.
- **With no limit the sheet is the chart's barrel, and with a room it has exactly that many steps.**
  Those that the chimes don't need are blank, at the end. All else goes by the smallest barrel.
- **The page warns that the sheet differs from the chart exactly when it does,** by the chart's
  button, and says to take both the pins and the start marks from the sheet. There's no warning when
  there's no sheet, or when it's just the chart with blanks at the end.
- **Copying a sheet** changes nothing that's saved, adds nothing to Undo, and doesn't interrupt the
  day.

## The rules that it keeps

These are proved, for up to ten tunes of up to sixteen notes. The claims are in site/src/rules. They
cover the answers that are worked out. That the page shows, plays and saves those answers is only
tested.

The barrel and the suggestions (barrel.stet, edits.stet):

- Reading from each tune's start mark reproduces it exactly, even across the barrel's seam.
- No barrel with fewer steps could play all the tunes, however it was pinned.
- A tune that's contained in another takes no extra room, wherever it's listed.
- Every suggestion is one note away from its tune, and saves exactly the steps that it claims.
- No suggestion silences its chime, leaves it sounding the same as another, or takes it past sixteen
  notes. None changes or drops a locked note, parts two locked neighbors, or is for a wholly locked
  chime.
- Within those limits, no one-note edit to a tune saves more than its suggestion, and a tie goes to
  the least noticeable. A tune has no suggestion only if no such edit saves anything.
- The largest savings come first, and equal ones go by the list. The page shows the first four.

The room, and the plan to fit it (room.stet, plans.stet):

- The steps that are spare or over are the difference between the barrel and the room.
- Each line of a plan is the best suggestion at that point, among the chimes that the plan hasn't yet
  edited. It stops as soon as the chimes fit, and otherwise only when those have no suggestion.
- Applying a plan, or just its first lines, gives exactly the steps that were promised. It edits each
  chime at most once, leaves no edited chime sounding the same as another, changes or drops no locked
  note, and parts no locked neighbors. The other chimes and the room stay as they were.

The barrel that a pinning sheet is for (sheet.stet, sized.stet):

- Reading from each tune's start mark reproduces it exactly. With no limit it's the smallest barrel,
  and with a room it has exactly that many steps.
- A sheet is refused only if no barrel of exactly that size could play the tunes, however it was
  pinned. That can happen even when the chimes fit.
- It's the chart's barrel with blanks added at the end, whenever that plays every tune. Otherwise its
  pins and start marks can differ from the chart's.
- It's said to differ just when there's a sheet with a pin or a start mark that isn't the chart's.
  Otherwise the chart's start marks play every tune on the sheet's pins. Showing the warning is only
  tested.
- If the room is more than the tunes need to stay off the seam, the extra steps are blank, at the
  end. A smaller room may have no blanks, even when the page says that steps are spare.
- Each bell's list has just the steps with its pins, in rising order. Writing those lists and the
  start marks out as text is only tested, and so is the reason that's given for a refusal.

Playing the day (day.stet, performance.stet):

- A day strikes the written notes of each chime that's due, and nothing else. Chimes go by the clock
  and then by the list. A chime that's rung alone strikes just its own notes.
- Each chime is played from its start mark, and ends before the next begins. Its notes are evenly
  spaced, and a rest takes its step.
- However the screen's frames fall, each strike belongs to just one of them, and they stay in order.
- Stop a day at any moment, and what's still to ring is just the chimes that hadn't finished. One that
  had finished isn't rung again until a later minute, even if the chimes are changed meanwhile.

The timeline (marks.stet):

- Two once-a-day marks that are under two hours apart on the timeline are given different rows.

Editing (score.stet, notes.stet, locks.stet):

- Adding, changing or removing a chime leaves the others and the room as they were, and adding is
  refused only when there are ten. Setting or clearing a note changes no other, except that clearing
  a tune's last step drops the rests that led up to it.
- Locking or unlocking a note changes no other lock, and no note.
- When the grid or a suggestion adds, drops or changes a note, the other notes that remain keep their
  locks, and the new or changed one has none.
- Typing keeps just the locks on the notes that the old and new tunes share at their beginning, and
  then at their end. So it can unlock a note that you didn't touch.

Pinning a barrel is also proved never to crash or hang, if the browser has stack for a search ten
calls deep. The other proofs say only that an answer is right when there is one. No proof covers
state/ or views/, so the rest is only tested:

- That the page shows those answers: the ring, the chart, the totals, the counts of shared notes,
  the locks, the cards and the plan. The cards are withdrawn as soon as a tune or a lock changes, and
  so is the plan, or when the room does.
- That the chart's labels can be read at 390, 800 and 1280 pixels, however it's scrolled, and that
  the keyboard and a finger reach the locks.
- That a barrel pinned from the sheet's words plays each chime, what the page says about copying, and
  that copying leaves the day, Undo and what's saved alone. test/sheet.mjs asks the built site for
  the sheets of ten full chimes, which take under 50 ms, and has a stand-in clipboard refuse one.
- That one press of Copy pinning sheet is enough, by mouse, finger or key, as a plan comes or goes.
- That the chart and the note grid have an arrow on each side where there's more, and only there.
- That the page goes on while a plan is worked out. test/fullest.mjs plays and edits ten full chimes
  in the built site meanwhile. Their plan takes about a second and a half.
- That the page plays the day as it was worked out, and keeps its place through a pause, a change or
  a chime that's rung alone.
- That a new chime isn't mistaken for one that has already rung. The proofs know a chime by two hidden
  numbers, its id and its origin, and rely on the page to give each new one a fresh origin.
- That the timeline draws those rows clear of each other, of the caption and of the controls, on
  screens from 280 to 1280 pixels wide, and that the keyboard reaches and presses the marks.
- That the clock shows a chime's time as it rings, and that each hammer falls as its own pin passes.
- The rhythm that's asked of the loudspeaker, which is even to a millisecond at each speed, at 40
  frames a second or more. On a slower screen a bell can be late by less than a frame, which is
  about 3 ms at 30 frames a second.
- What reaches the loudspeaker. test/loudspeaker.mjs records the built site's sound in Chromium, on a
  simulated clock. It checks that each bell is audible and within 0.5% of its pitch, and that three
  very busy days don't clip. With audio buffers of up to 20 ms, a tune has to keep its rhythm to
  2 ms, and start within 80 ms of its first hammer.
- Mute, in the same recordings. Every sample is zero from a tenth of a second after it until a bell
  is struck unmuted, even if the browser held the sound back meanwhile. That bell is within 2% of
  its usual loudness.
- That Ctrl+Z takes back just the last thing done, from any field.
- Reading typed notes and a typed room, saving, Undo and links. test/crash.mjs kills Chromium a few
  seconds after a change, and finds the change when it's reopened. test/link.mjs reopens it at a
  link, and finds the question.

Saved chimes and links are checked each time that they're read, and refused if they break a limit.
The page says so in either case.

No test judges whether the bells sound good, or uses a real sound device.

## Where the brief was silent

- **A sheet always plays every chime, so it isn't always the chart.** Blank steps at the end would
  break a chime that crosses the seam, as two of the castle's do. Then the chimes are laid out afresh
  in the fewest steps that keep them off the seam, and the page says that the sheet differs from the
  chart. If the room is too small for that, they go all the way round it, with no step to spare.
- **Chimes that fit may still have no sheet,** if no barrel of exactly that size can play them.
  `C G C G C` has a sheet for 2 steps, for 4, and for 5 or more, but none for 3.
- While the chart or a card is held down, a room that was being typed waits to take effect, and new
  cards or a new plan wait to show, so that nothing moves from under the press.
- A name is on one line of the sheet, with each run of spaces as one, as the list shows it.
- Pressing an arrow beside the chart or the note grid scrolls it by half its width.
- A rest takes a step like any note, and has no pin.
- A tune may be longer than the barrel, which then goes round more than once. `C G C G C` needs two
  steps.
- An edit changes, adds or drops one note. Each chime offers its best allowed one, and the best four
  of those are shown. A tie goes to the edit that's least noticeable: the smallest move in pitch,
  then a change to or from a rest, then a dropped note, then an added one. Savings don't add up.
- A refused room is put back in its field. A room or a lock, like any change, stops a chime that's
  rung alone, and starts over one that's ringing in the day.
- Clearing a tune's last note on the grid is a change by hand, so the rests that led up to it go
  even if they're locked.
- A line of a plan is heard on the barrel that the plan has reached by that line.
- Hourly chimes are quiet from 20:00 to 08:00, and are hurried after their first ringing, so that
  the castle's day takes under two minutes. After a change or a skip, each has its slow ringing
  again. Chimes that are due together ring in the list's order.
- A day that's stopped, by a change or to hear one chime, goes on from where it was. A chime that was
  cut short starts over, and one whose last bell was struck isn't rung again in that minute,
  however it's edited. A new chime, or one of another clock, isn't taken for it, though those from
  before chimes had an origin go by their ids alone. Setting the clock rings all that's due from
  that minute on.
- While the browser holds the sound back, as for a phone call, the day goes on in silence, and the
  bells that it misses aren't made up.
- Once-a-day marks that are under two hours apart are stacked, each above its own time, and the
  timeline grows to hold them. A chime with no notes has no mark, but room is kept for it.
- Between chimes the hammers' tips swing clear, and the barrel winds on to the next start mark.

## How it works

Tunes that lie inside others are set aside. What's left is a traveling salesman's round trip, where
the distance from one tune to the next is the number of its notes that the next can't supply, and
route.stet solves that exactly. Suggestions solve it again for every possible edit, in a worker, and
a plan does that for each of its lines, in another. If the browser can't load a worker, the page does
the work itself, and pauses for it.

To keep a sheet's chimes off the seam, the trip gets one more stop, an empty tune that nothing can
overlap. If that trip is too long for the room, exact_trip.stet searches the orders and the lesser
overlaps for one of just the room's length.

In site/src, rules/ has the plain functions and their proofs, state/ has the page's vars, views/
draws them, and tests/ uses the page as a person would.

The page uses Stet's look, icons, menus, dialog, toasts, tooltips, shortcuts and extra/undo. It
leaves these parts:

- extra/data_table, since the note grid and the chart are pictures of music, with no records to sort,
  and a plan is a list whose order can't change.
- extra/sortable, since the page chooses the order round the barrel.
- extra/zoomable, since the chart only needs to scroll sideways.
- widgets/list_keys, since each lock is an ordinary button with its own Tab stop.
- `shortcuts.Listener`, which leaves Ctrl+Z in a field to the browser. The page only has that widget
  name the keys.
- `dialog.confirm`, which declines by itself when a link is pasted into an open tab. The page asks
  with an `AlertDialog` instead.
