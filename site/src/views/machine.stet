// The chiming machine, from the front. The barrel's pins rise toward a row of rods. Each rod cocks
// a hammer, which falls on its bell when the pin slips past.
import ../rules/notes { Note, bells }
import ../state/player
import ./drum { Drum, reading_height, track_x }

const crank_y = 122.0
const crank_length = 27.0
const rod_travel = 8.0
const cocked_degrees = 17.0

const bell_outline =
  "M -23 60 C -15 52 -15 42 -14 28 C -13 8 13 8 14 28 C 15 42 15 52 23 60 L 23 64 Q 0 69 -23 64 Z"

pub view Machine() {
  <svg
    class="machine"
    viewBox="0 0 680 312"
    role="img"
    aria-label="The bells, their hammers and the pinned barrel"
  >
    <defs>
      <linearGradient id="bell-metal">
        <stop offset="0" stop-color="#7b5a1e"/>
        <stop offset="0.3" stop-color="#f3d27c"/>
        <stop offset="0.6" stop-color="#c0923a"/>
        <stop offset="1" stop-color="#634617"/>
      </linearGradient>
    </defs>
    <rect class="post" x="6" y="8" width="14" height="304"/>
    <rect class="post" x="660" y="8" width="14" height="304"/>
    <rect class="rail" x="20" y={crank_y - 3.0} width="640" height="6"/>
    <Drum/>
    for bell in bells key bell.name {
      <g transform="translate({track_x(bell)} 0)">
        <Bell bell={bell}/>
        <Hammer bell={bell}/>
      </g>
    }
    <rect class="beam" x="0" y="6" width="680" height="18" rx="3"/>
  </svg>
}

fn bell_scale(bell: Note) -> F64 { 1.0 - F64(bell.semitones else 0) * 0.022 }

view Bell(bell: Note) {
  live shiver = player.shiver(bell)
  live swing = @shiver * @shiver * 6.0 * ((1.0 - @shiver) * 24.0).sin()

  <g
    class="bell"
    class.struck={@shiver > 0.0}
    transform="translate(0 24) rotate({@swing}) scale({bell_scale(bell)})"
  >
    <circle class="ripple" cy="38" r={62.0 - 34.0 * @shiver} opacity={@shiver * @shiver * 0.8}/>
    <rect class="iron" x="-3" width="6" height="14"/>
    <path fill="url(#bell-metal)" d={bell_outline}/>
    <path class="glow" opacity={@shiver * 0.7} d={bell_outline}/>
    <text y="47">{bell.letter}</text>
  </g>
}

view Hammer(bell: Note) {
  live lift = player.lift(bell)
  live tip_y = reading_height(player.barrel.size())

  // The head rests against the bell's lip.
  head_x = 20.0 * bell_scale(bell) + 7.0 - crank_length
  head_y = 24.0 + 56.0 * bell_scale(bell) - crank_y

  <g class="hammer" class.cocked={@lift > 0.0} data-bell={bell.letter}>
    <g transform="translate(0 {-@lift * rod_travel})">
      <line class="rod" y1={crank_y} y2={@tip_y - 12.0}/>
      <g transform="translate(0 {@tip_y - 12.0})">
        <path class="tip" class.clear={player.note is none} d="M -4 -2 H 4 L 2 11 H -2 Z"/>
      </g>
    </g>
    <g transform="translate({crank_length} {crank_y}) rotate({@lift * cocked_degrees})">
      <path class="rod" d="M {-crank_length} 0 H 0 L {head_x} {head_y}"/>
      <rect class="head" x={head_x - 6.0} y={head_y - 5.0} width="13" height="10" rx="3"/>
      <circle class="pivot" r="4"/>
    </g>
  </g>
}
