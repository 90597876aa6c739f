// What's typed for the room, until it's entered or refused.
import ../rules/room { read_room }
import ./drafts
import ./editing
import ./pressing
import ./workshop

pub live draft = drafts.draft(workshop.room.map(steps => "{steps}") else "")
pub var is_refused = false

// A refusal says which room stands, so it goes when Undo or another clock changes that.
task drop_stale_refusal {
  restart on workshop.room

  @is_refused = false
}

pub fn type(text: Str) {
  @draft.type(text)
  @is_refused = false
}

pub fn enter() {
  text = @draft.finish() else return
  typed = read_room(text) catch _ {
    @is_refused = true
    return
  }

  editing.set_room(typed)
}

pub action leave() {
  restart if running

  await pressing.wait_for_end()
  enter()
}
