// The most steps that someone's barrel may have.

pub const max_room = 160

pub type Room = Int where 1 <= it <= max_room

pub type Fit = spare(Size) | over(Size)

pub fn fit(steps: Size, room: Room) -> Fit {
  claim match result {
    :spare(count) => steps + count == room
    :over(count) => count > 0 and room + count == steps
  }

  if steps <= room { :spare(room - steps) } else { :over(steps - room) }
}

pub data NotARoom {}

// A blank field means that there's no limit.
pub fn read_room(text: Str) -> Room? fails NotARoom {
  if text.is_blank() { return none }
  number = text.trim().parse_digits(10) else fail NotARoom {}
  some(Room.of(number) else fail NotARoom {})
}
