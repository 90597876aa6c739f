// The controls that play the day, and a timeline of it.
import icons { Icon }
import ../rules/day { Cue, Minute, time_at }
import ../rules/marks { mark_minutes }
import ../rules/score { clock_text, minutes_a_day }
import ../state/player { Speed }
import ../state/workshop

pub view Transport() {
  <div class="transport">
    <PlayButton/>
    <Timeline/>
    <div class="segmented" role="group" aria-label="Speed">
      for speed in Speed.all {
        <button aria-pressed={player.speed == speed} on.click={player.set_speed(speed)}>
          "{speed.times}×"
        </button>
      }
    </div>
    <button
      class="ghost icon"
      aria-label="Mute"
      data-tip="Mute"
      aria-pressed={player.is_muted}
      on.click={player.toggle_mute()}
    >
      <Icon name={if player.is_muted { icons.volume_x } else { icons.volume_2 }}/>
    </button>
  </div>
}

view PlayButton() {
  <button
    class="primary play"
    on.click={if player.is_playing_day { player.pause() } else { player.play_day() }}
  >
    <Icon name={if player.is_playing_day { icons.pause } else { icons.play }}/>
    if player.is_playing_day {
      "Pause"
    } else if player.is_mid_day {
      "Play on"
    } else {
      "Play the day"
    }
  </button>
}

fn percent_of_day(minute: Int) -> F64 { F64(minute) * 100.0 / F64(minutes_a_day) }

view Timeline() {
  live cues = day.cues(workshop.current.chimes)
  live rows = marks.rows(workshop.current.chimes)

  <div class="timeline">
    <div
      class="cues"
      style.--top-row={@rows.max() else 0}
      style.--widest="{percent_of_day(mark_minutes).floor()}%"
    >
      for i, cue in @cues key i {
        <CueMark cue={cue} row={@rows[cue.index]}/>
      }
    </div>
    <input
      type="range"
      aria-label="Time of day"
      aria-valuetext={clock_text(time_at(player.minute))}
      min="0"
      max={minutes_a_day}
      step="5"
      value={player.minute}
      on.input={player.set_clock(value)}
    />
    <div class="hours" aria-hidden="true">
      for minute in 0..=minutes_a_day by 6 * 60 {
        <span style.left="{percent_of_day(minute)}%">{clock_text(time_at(minute))}</span>
      }
    </div>
  </div>
}

view CueMark(cue: Cue, row: Size) {
  chime = workshop.current.chimes.get(cue.index) else return
  label = "{chime.title()}, {clock_text(time_at(cue.minute))}"

  if chime.repeat == :daily {
    <button
      class="plain cue daily color-{chime.id}"
      style.left="{percent_of_day(cue.minute)}%"
      style.--row={row}
      aria-label={label}
      data-tip={label}
      data-tip-side={if row == 0 { "bottom" } else { "right" }}
      on.click={player.set_clock(cue.minute)}
    >
      "{cue.index + 1}"
    </button>
  } else {
    <span
      class="cue color-{chime.id}"
      role="presentation"
      style.left="{percent_of_day(cue.minute)}%"
      data-tip={label}
      on.click={player.set_clock(cue.minute)}
    ></span>
  }
}
