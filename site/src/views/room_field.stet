// The field for the most steps that the barrel may have, and whether the chimes fit in them.
import ../rules/room { Fit, max_room }
import ../rules/wording { chimes_are_over, steps }
import ../state/room_entry
import ../state/workshop
import ./draft_input { DraftInput }

pub view RoomField() {
  <div class="room">
    <label>
      "Room, in steps"
      <DraftInput
        draft={room_entry.draft}
        inputmode="numeric"
        enterkeyhint="done"
        placeholder="No limit"
        autocomplete="off"
        aria-describedby="room-refusal"
        on.input={room_entry.type(value)}
        on.keydown.enter={room_entry.enter()}
        on.blur={room_entry.leave()}
      />
    </label>
    <p class="fit" class.over={workshop.fit is some(:over(_))} role="status">
      {verdict(workshop.fit)}
    </p>
    <p class="refusal danger" id="room-refusal" role="alert">
      if room_entry.is_refused {
        "The room must be a whole number from 1 to {max_room}, or blank. "
        match workshop.room {
          none => "There’s still no limit."
          some(room) => "It’s still {room}."
        }
      }
    </p>
  </div>
}

fn verdict(fit: Fit?) -> Text {
  match fit {
    none => "Enter the most steps that your barrel may have."
    some(:spare(0)) => "The chimes fit, with no steps spare."
    some(:spare(count)) => "The chimes fit, with {steps(count)} spare."
    some(:over(count)) => "{chimes_are_over(count)}."
  }
}
