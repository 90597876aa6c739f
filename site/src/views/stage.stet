// The performance, and the controls for it.
import ../rules/day { time_at }
import ../rules/score { Chime, clock_text, minutes_a_day }
import ../state/player
import ./castle { Castle }
import ./machine { Machine }
import ./transport { Transport }

pub view Stage() {
  <section class="stage" id="stage" aria-label="The clock">
    <div class="scenes">
      <div class="grounds"><Castle/></div>
      <div class="works"><Machine/></div>
    </div>
    <Caption/>
    <Transport/>
  </section>
}

view Caption() {
  <div class="caption">
    <time>{clock_text(time_at(player.minute))}</time>
    if player.chime is some(chime) {
      <strong class="color-{chime.id}">{chime.title()}</strong>
      <span>
        if not player.is_moving {
          "paused"
        } else if player.note is none {
          "winding to its start mark"
        } else if player.kind == :trial {
          "as it would be with the edit"
        } else {
          "ringing"
        }
      </span>
      <Borrowings chime={chime}/>
    } else if player.minute == minutes_a_day {
      <span>"The day is done."</span>
    } else if player.is_playing_day {
      <span>"No more chimes until dawn."</span>
    } else {
      <span>"Eight bells, one barrel, and a whole day to ring."</span>
    }
  </div>
}

// The tune's notes, each with a stripe for every other chime that uses the same step.
view Borrowings(chime: Chime) {
  <ol class="borrowings color-{chime.id}" aria-hidden="true">
    for at, note in chime.notes key at {
      <li class.now={player.note == at}>
        <b>{note.letter}</b>
        <div class="stripes">
          for index in player.sharers.get(at) else [] {
            other = player.chimes.get(index) else continue
            <i class="color-{other.id}" data-tip="Shared with {other.title()}"></i>
          }
        </div>
      </li>
    }
  </ol>
}
