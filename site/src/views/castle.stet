// The castle from across its moat. The clock, the sky and the lamps follow the performance.
import math { pi, tau }
import ../rules/day { dawn, time_at }
import ../rules/notes { bells }
import ../rules/score { clock_text }
import ../state/player

const shore_y = 238.0

// It's summer, so the sun is highest at one o'clock, and is up for longer than it's down.
const solar_noon = 13.0
const summer_lift = 0.42

live hour = (player.pose.minute + F64(dawn)) / 60.0
live sun_angle = (@hour - solar_noon) / 24.0 * tau
live sun_height = @sun_angle.cos() + summer_lift
live darkness = ((0.32 - @sun_height) / 0.55).clamp(0.0, 1.0)
live twilight = (1.0 - (@sun_height - 0.1).abs() / 0.45).clamp(0.0, 1.0)

pub view Castle() {
  <svg
    class="castle"
    viewBox="0 0 480 300"
    preserveAspectRatio="xMidYMin slice"
    role="img"
    aria-label="The castle at {clock_text(time_at(player.minute))}"
    style.--darkness="{(@darkness * 100.0).round()}%"
    style.--twilight="{(@twilight * 100.0).round()}%"
  >
    <Sky/>
    <path class="far-hills" d="M 0 196 Q 60 168 130 196 T 290 190 T 480 186 V 240 H 0 Z"/>
    <path class="near-hills" d="M 0 222 Q 80 200 200 220 T 480 212 V 240 H 0 Z"/>
    <Keep/>
    <ClockFace/>
    <Moat/>
  </svg>
}

view Sky() {
  <linearGradient id="sky" x2="0" y2="1">
    <stop class="zenith" offset="0"/>
    <stop class="horizon" offset="0.72"/>
  </linearGradient>
  <rect width="480" height="300" fill="url(#sky)"/>
  <g class="stars" opacity={@darkness * @darkness}>
    // Squares, taken modulo a prime, scatter well enough for stars.
    for star in 1..40 {
      <circle
        cx={star * star * 37 % 479}
        cy={star * star * 59 % 173}
        r={0.6 + F64(star % 3) * 0.3}
      />
    }
  </g>
  <g
    class="sun"
    transform="translate({240.0 + 200.0 * @sun_angle.sin()} {192.0 - 120.0 * @sun_height})"
  >
    <circle r="27" opacity="0.25"/>
    <circle r="16"/>
  </g>
  <path
    class="moon"
    opacity={@darkness}
    transform="translate({240.0 + 220.0 * (@sun_angle + pi).sin()} {170.0 + 130.0 * @sun_angle.cos()})"
    d="M 3 -14 A 14 14 0 1 0 13 7 A 12 12 0 0 1 3 -14 Z"
  />
}

view Keep() {
  <rect class="wall" x="120" y="180" width="240" height="58"/>
  for x in 140..345 by 16 {
    <rect class="wall" x={x} y="172" width="9" height="9"/>
  }
  <Turret x={116} top={146}/>
  <Turret x={364} top={146}/>
  <rect class="tower" x="202" y="62" width="76" height="176"/>
  <rect class="shade" x="264" y="62" width="14" height="176"/>
  <path class="roof" d="M 194 64 L 240 21 L 286 64 Z"/>
  <path class="flag" d="M 239 24 V 7 H 241 L 260 12 L 241 17 V 24 Z"/>
  <path class="gate" d="M 224 238 V 210 A 16 16 0 0 1 256 210 V 238 Z"/>
  for x in [166, 308] {
    <Casement x={x} y={196}/>
  }

  // The belfry lights up with each strike.
  ringing = bells.map(bell => player.shiver(bell)).max() else 0.0

  for x in [218, 240, 262] {
    arch = "M {x - 7} 94 V 78 A 7 7 0 0 1 {x + 7} 78 V 94 Z"
    <path class="gate" d={arch}/>
    <path class="peal" d={arch} opacity={ringing}/>
  }
}

view Turret(x: Int, top: Int) {
  <rect class="tower" x={x - 19} y={top} width="38" height={238 - top}/>
  <rect class="shade" x={x + 10} y={top} width="9" height={238 - top}/>
  <path class="roof" d="M {x - 25} {top + 2} L {x} {top - 42} L {x + 25} {top + 2} Z"/>
  <Casement x={x - 5} y={top + 18}/>
  <Casement x={x - 5} y={top + 52}/>
}

view Casement(x: Int, y: Int) {
  <path class="window" d="M {x} {y + 16} V {y + 4} A 4 4 0 0 1 {x + 8} {y + 4} V {y + 16} Z"/>
}

view ClockFace() {
  <g class="clock" transform="translate(240 140)">
    <circle class="dial" r="31"/>
    for mark in 0..12 {
      <line y1="-27" y2={if mark % 3 == 0 { -21 } else { -24 }} transform="rotate({mark * 30})"/>
    }
    <line
      class="hour-hand"
      y1="3"
      y2="-15"
      transform="rotate({(@hour.floor_mod(12.0) * 30.0).to_fixed(1)})"
    />
    <line
      class="minute-hand"
      y1="4"
      y2="-24"
      transform="rotate({(player.pose.minute.floor_mod(60.0) * 6.0).to_fixed(1)})"
    />
  </g>
}

view Moat() {
  // The swans know their own chime, and come to the gate for it.
  live is_feeding_time = player.chime?.name.lower_ascii().contains("swan") else false

  <rect class="water" y={shore_y} width="480" height="62"/>
  <path class="reflection" d="M 97 238 H 383 V 256 H 278 V 300 H 202 V 256 H 97 Z"/>
  <path
    class="ripples"
    d="M 30 252 h 34 M 150 266 h 44 M 300 286 h 36 M 400 254 h 40 M 60 290 h 28"
  />
  <g class="swans" class.feeding={@is_feeding_time}>
    <g class="swan first"><Swan/></g>
    <g class="swan second"><Swan/></g>
    <g class="swan third"><Swan/></g>
  </g>
}

view Swan() {
  <path class="feathers" d="M -15 -10 Q -6 -14 2 -7 L 9 -5 Q 14 0 8 3 H -7 Q -14 0 -15 -10 Z"/>
  <path class="neck" d="M 8 -2 C 12 -8 3 -13 6 -19 Q 9 -22 12 -19"/>
  <path class="beak" d="M 12 -21 L 17 -17 L 11.5 -17 Z"/>
}
