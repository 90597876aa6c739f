// The chimes that someone has written, and the room for them. This is all that the page saves.
import json { Json }
import ./barrel { Tunes, max_tunes }
import ./notes { Locks, Tune, are_locks_on }
import ./room { Room }

pub const minutes_a_day = 24 * 60
pub const max_name_bytes = 120

// A chime's id also picks its color, so the ids of removed chimes are used again.
pub type Id = Int where 0 <= it < max_tunes
pub type Name = Text where it.size <= max_name_bytes

// Minutes after midnight.
pub type TimeOfDay = Int where 0 <= it < minutes_a_day

// `past` is the minute of each hour at which it rings.
pub table Repeat | label: Str           | past: Int? {
  daily          | "Once a day"         | none
  on_the_hour    | "On the hour"        | 0
  quarter_past   | "Every quarter past" | 15
  half_past      | "Every half past"    | 30
  quarter_to     | "Every quarter to"   | 45
}

// `time` only matters if it rings once a day. `origin` tells it from other chimes that have had its
// id, here or on another clock. It's drawn at random when someone adds a chime.
pub data Chime {
  key id: Id,
  name: Name,
  notes: Tune = [],
  repeat: Repeat = :daily,
  time: TimeOfDay = 12 * 60,
  origin: Int = 0,
  locks: Locks = [],
} where are_locks_on(locks, notes)

// Which chime this is, whatever has been done to it.
pub data Identity { id: Id, origin: Int }

pub fn Chime.identity(self) -> Identity {
  claim result.id == @id and result.origin == @origin

  Identity { id: @id, origin: @origin }
}

pub fn Chime.title(self) -> Text {
  if @name.is_blank() { "Unnamed chime" } else { @name.trim() }
}

pub type Chimes = List<Chime> where it.size <= max_tunes

// `room` is none if there's no limit.
pub type Score { pub readonly chimes: Chimes = [], pub room: Room? = none }
  claim every later in 0..@chimes.size {
    every earlier in 0..later { @chimes[earlier].id != @chimes[later].id }
  }

pub Score is Json

pub fn Score.new() -> Score { Score {} }

pub fn Score.tunes(self) -> Tunes {
  claim result.size == @chimes.size and every i, chime in @chimes { result[i] == chime.notes }

  @chimes.map(chime => chime.notes)
}

pub fn Score.locks(self) -> List<Locks> {
  claim result.size == @chimes.size and every i, chime in @chimes { result[i] == chime.locks }

  @chimes.map(chime => chime.locks)
}

pub fn Score.index_of(self, id: Id) -> Size? { @chimes.find_where(chime => chime.id == id) }

pub fn Score.is_full(self) -> Bool { @chimes.size == max_tunes }

// Adds a chime with no notes, unless there are ten already.
pub fn Score.add(edit self, name: Name, origin: Int) -> Id? {
  claim if result is some(id) { @chimes == old @chimes + [Chime { id, name, origin }] }
  claim if result is none { @chimes == old @chimes and @chimes.size == 10 }
  claim @room == old @room

  if @is_full() { return none }
  for id in 0..max_tunes {
    if @index_of(id) is none {
      @chimes.push(Chime { id, name, origin })
      return id
    }
  }

  // If every id were in use, it would be full.
  proof pigeonhole(range_list(0, max_tunes), id => id, @chimes.map(chime => Int(chime.id)))
  none
}

// Replaces the chime that has this one's id, if it's still there.
pub fn Score.update(edit self, chime: Chime) {
  claim @chimes.size == old @chimes.size and @room == old @room
  claim every i, was in old @chimes {
    @chimes[i] == if was.id == chime.id { chime } else { was }
  }

  if @index_of(chime.id) is some(index) { @chimes[index] = chime }
}

pub fn Score.remove(edit self, id: Id) {
  claim @chimes == (old @chimes).filter(chime => chime.id != id) and @room == old @room

  if @index_of(id) is some(index) { _ = @chimes.remove(index) }
}

pub fn clock_text(time: TimeOfDay) -> Text { "{(time / 60).zero_pad(2)}:{(time % 60).zero_pad(2)}" }

// Reads a time such as "09:30".
pub fn read_clock(text: Str) -> TimeOfDay? {
  (before, some(after)) = text.cut(':') else return none
  (hour, minute) = (try before.to_int(), try after.to_int())
  if 0 <= hour < 24 and 0 <= minute < 60 { hour * 60 + minute } else { none }
}
