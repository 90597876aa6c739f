// The field for the most steps that the barrel may have, and whether the chimes fit in them.
import ../rules/room { Fit, max_room, read_room }
import ../state/undoing
import ../state/workshop

pub view RoomField() {
  live limit = workshop.current.room
  live written = @limit.map(steps => "{steps}") else ""
  live draft = undoing.draft(@written)
  var is_refused = false

  // A refusal says which room stands, so it goes when Undo or another clock changes that.
  task drop_stale_refusal {
    restart on @limit

    @is_refused = false
  }

  fn type(text: Str) {
    @draft.type(text)
    @is_refused = false
  }

  fn enter() {
    text = @draft.finish() else return
    typed = read_room(text) catch _ {
      @is_refused = true
      return
    }

    workshop.set_room(typed)
  }

  <div class="room">
    <label>
      "Room, in steps"
      <input
        inputmode="numeric"
        enterkeyhint="done"
        placeholder="No limit"
        autocomplete="off"
        aria-describedby="room-refusal"
        value={@draft.text}
        on.input={type(value)}
        on.keydown={@draft.press(event)}
        on.keydown.enter={enter()}
        on.blur={enter()}
      />
    </label>
    <p class="fit" class.over={workshop.fit is some(:over(_))} role="status">
      {verdict(workshop.fit)}
    </p>
    <p class="refusal danger" id="room-refusal" role="alert">
      if @is_refused {
        "The room must be a whole number from 1 to {max_room}, or blank. "
        if @limit is none { "There’s still no limit." } else { "It’s still {@written}." }
      }
    </p>
  </div>
}

fn verdict(fit: Fit?) -> Text {
  match fit {
    none => "Enter the most steps that your barrel may have."
    some(:spare(0)) => "The chimes fit, with no steps spare."
    some(:spare(count)) => "The chimes fit, with {count.with_noun("step", "steps")} spare."
    some(:over(count)) => "The chimes are {count.with_noun("step", "steps")} over."
  }
}
