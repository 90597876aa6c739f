// A plan to fit the chimes in their room, which takes the first card again and again, but edits
// each chime only once.
import ./barrel { Tunes, steps_needed }
import ./edits { Suggestion, best_edit, is_honest, replaced, spares }
import ./locks { after_edit }
import ./notes { Locks, without_end_rests }
import ./room { Room }
import ./score { Score }

// `tunes` and `steps` are as they stand once this card and those before it have been applied.
pub data Line { card: Suggestion, tunes: Tunes, steps: Size }

// The tunes once the first `count` lines have been applied.
pub spec fn tunes_after(tunes: Tunes, lines: [Line], count: Int) -> Tunes {
  require 0 <= count <= lines.size

  if count == 0 { tunes } else { lines[count - 1].tunes }
}

// Whether one of the first `count` lines edits this tune.
pub spec fn is_edited(index: Int, lines: [Line], count: Int) -> Bool {
  require 0 <= count <= lines.size

  any earlier in 0..count { lines[earlier].card.index == index }
}

// Whether this is the card that comes first among the tunes that the first `count` lines leave
// alone, or is none because they have no cards.
pub spec fn is_next(
  next: Suggestion?,
  tunes: Tunes,
  locks: [Locks],
  lines: [Line],
  count: Int,
) -> Bool {
  require locks.size == tunes.size and 0 <= count <= lines.size

  (if next is some(card) {
    is_honest(card, tunes, locks)
      and best_edit(tunes, locks, card.index) == card
      and not is_edited(card.index, lines, count)
  })
    and every index in 0..tunes.size {
      if not is_edited(index, lines, count) and best_edit(tunes, locks, index) is some(other) {
        next is some(card)
          and (card.saves > other.saves or (card.saves == other.saves and card.index <= index))
      }
    }
}

fn next_card(tunes: Tunes, locks: [Locks], lines: [Line]) -> Suggestion? {
  require locks.size == tunes.size
  claim is_next(result, tunes, locks, lines, lines.size)

  var first: Suggestion? = none
  for index in 0..tunes.size {
    if lines.any(line => line.card.index == index) { continue }
    card = best_edit(tunes, locks, index) else continue
    if card.saves > (first?.saves else 0) { first = card }
  }

  first
}

// Whether each line takes the next card while the chimes are still over, and says what it leaves.
pub spec fn follows_the_cards(lines: [Line], tunes: Tunes, locks: [Locks], room: Room) -> Bool {
  every count, line in lines {
    before = tunes_after(tunes, lines, count)
    before.size == locks.size
      and steps_needed(before) > room
      and is_next(line.card, before, locks, lines, count)
      and line.tunes == replaced(before, line.card.index, line.card.edited)
      and line.steps == steps_needed(line.tunes)
  }
}

// An edited tune is left alone from then on, so it doesn't matter that its locks would have moved.
pub fn make(tunes: Tunes, locks: [Locks], room: Room) -> List<Line> {
  require locks.size == tunes.size
  spec last = tunes_after(tunes, result, result.size)
  claim follows_the_cards(result, tunes, locks, room)
  claim last.size == tunes.size
  claim steps_needed(last) <= room or is_next(none, last, locks, result, result.size)

  var lines = List<Line>(), now: Tunes = copy tunes
  while steps_needed(now) > room {
    invariant follows_the_cards(lines, tunes, locks, room)
    invariant now == tunes_after(tunes, lines, lines.size) and now.size == tunes.size

    card = next_card(now, locks, lines) else break
    now = replaced(now, card.index, card.edited)
    lines.push(Line { card, tunes: now, steps: steps_needed(now) })
  }

  lines
}

// Makes the cards' edits. Each has to be for a different chime, as that chime stands in the score.
pub fn applied(score: Score, cards: [Suggestion]) -> Score {
  require every later, card in cards {
    card.index < score.chimes.size
      and edits.apply(card.change, score.chimes[card.index].notes) == card.edited
      and every earlier in 0..later { cards[earlier].index != card.index }
  }

  claim result.chimes.size == score.chimes.size and result.room == score.room
  claim every card in cards {
    after_edit(score.chimes[card.index], card.change) == result.chimes[card.index]
  }

  claim every index, chime in score.chimes {
    result.chimes[index] == chime or any card in cards { card.index == index }
  }

  var changed = copy score
  for card in cards {
    // `update` goes by a chime's id, and each id stays in its place.
    invariant every index, chime in score.chimes { changed.chimes[index].id == chime.id }

    changed.update(after_edit(score.chimes[card.index], card.change) else panic("it applies"))
  }

  changed
}

// What someone gets by applying a plan, or just its first lines.
pub proof fn keeps_its_promises(
  score: Score,
  room: Room,
  lines: [Line],
  count: Size,
  cards: [Suggestion],
  after: Score,
) {
  require make(score.tunes(), score.locks(), room) == lines and 1 <= count <= lines.size
  require cards == lines[..count].map(line => line.card) and applied(score, cards) == after
  claim steps_needed(after.tunes()) == lines[count - 1].steps
  claim every later, card in cards {
    every earlier in 0..later { cards[earlier].index != card.index }
  }

  claim every card in cards { spares(card.change, score.chimes[card.index].locks) }
  claim every card in cards {
    every index, other in after.chimes {
      index == card.index
        or without_end_rests(other.notes) != without_end_rests(after.chimes[card.index].notes)
    }
  }

  edits_add_up(lines, score.tunes(), score.locks(), room, count)
  prove every at in 0..count { cards[at] == lines[at].card }
  prove every index, chime in after.chimes { chime.notes == lines[count - 1].tunes[index] }
}

// No line undoes what an earlier one did, or finds its own tune changed.
proof fn edits_add_up(lines: [Line], tunes: Tunes, locks: [Locks], room: Room, count: Size) {
  require follows_the_cards(lines, tunes, locks, room)
    and count <= lines.size
    and locks.size == tunes.size
  decreases count

  spec now = tunes_after(tunes, lines, count)
  claim now.size == tunes.size
  claim every index, tune in tunes { now[index] == tune or is_edited(index, lines, count) }
  claim every at in 0..count {
    card = lines[at].card
    card.index < tunes.size
      and edits.apply(card.change, tunes[card.index]) == card.edited
      and now[card.index] == card.edited
      and spares(card.change, locks[card.index])
      and every index, other in now {
        index == card.index or without_end_rests(other) != without_end_rests(card.edited)
      }
  }

  if count > 0 { edits_add_up(lines, tunes, locks, room, count - 1) }
}
