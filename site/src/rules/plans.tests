import ./barrel { Barrel }
import ./edits { Edit, suggest }
import ./examples { Example }
import ./locks { with_all_locks }
import ./samples { RestOrCDE, as_heard, chime_of, score_of }
import ./score { Chime }

fn outline(written: Score, room: Room) -> List<(Text, Edit, Size)> {
  make(written.tunes(), written.locks(), room)
    .map(line => (written.chimes[line.card.index].title(), line.card.change, line.steps))
}

expect outline(Score(), 1) == []
expect outline(Example.castle.score(), 39) == []

test "a plan stops as soon as the chimes fit" {
  expect outline(Example.castle.score(), each(35, 38)) == [("Feed the swans", :change(4, :g), 35)]
}

test "a plan stops short when every chime that has a card has been edited" {
  expect outline(Example.castle.score(), 29) == [
    ("Feed the swans", :change(4, :g), 35),
    ("Open the gates", :remove(1), 34),
    ("The hour", :remove(2), 33),
    ("Third quarter", :remove(3), 32),
    ("Lunch", :remove(3), 31),
    ("Light the lamps", :remove(3), 30),
  ]
}

test "a plan leaves locked chimes alone" {
  var castle = Example.castle.score()
  for index in [6, 7] { castle.update(with_all_locks(castle.chimes[index], true)) }
  expect outline(castle, 35)
    == [("Third quarter", :change(6, :e), 37), ("Open the gates", :change(0, :g), 35)]
}

type Marked = List<(RestOrCDE, Bool)> where it.size <= 5
type Clock = List<Marked> where it.size <= 4
type Tight = Int where 1 <= it <= 8

fn chimes_in(clock: Clock) -> List<Chime> {
  clock.map(marked => chime_of(marked.map(((note, is_locked)) => (note, is_locked))))
}

fn size_of(written: Score) -> Size { Barrel(written.tunes()).size() }

test "a plan is what someone would get by applying the cards by hand" (clock: Clock, room: Tight) {
  written = score_of(chimes_in(clock))
  var by_hand = copy written, taken = List<(Suggestion, Size)>()
  while size_of(by_hand) > room {
    cards = suggest(by_hand.tunes(), by_hand.locks())
    card = cards.first_where(card => taken.all(done => done.0.index != card.index)) else break
    by_hand.update(after_edit(by_hand.chimes[card.index], card.change) else panic("it applies"))
    taken.push((card, size_of(by_hand)))
  }

  lines = make(written.tunes(), written.locks(), room)
  expect lines.map(line => (line.card, line.steps)) == taken
  expect applied(written, lines.map(line => line.card)) == by_hand
}

test "a plan keeps the locked notes, and keeps the chimes apart" (clock: Clock, room: Tight) {
  written = score_of(chimes_in(clock))
  after = applied(written, make(written.tunes(), written.locks(), room).map(line => line.card))
  for index, was in written.chimes {
    now = after.chimes[index]
    expect now.locks.map(at => now.notes[at]) == was.locks.map(at => was.notes[at])
    if now != was {
      expect after.chimes.count(other => as_heard(other.notes) == as_heard(now.notes)) == 1
    }
  }
}
