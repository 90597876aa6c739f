// The barrel as the machine shows it, lying on its side, with a track of pins under each bell.
import math { pi, tau }
import ../rules/notes { Note, bells }
import ../state/player

const axle_y = 226.0
const left_end = 34.0
const right_end = 622.0
const pin_length = 6.0

// Angles are measured up from the side that faces the viewer. The rods meet the pins at this one.
const reading_angle = 0.85

pub fn track_x(bell: Note) -> F64 { 103.0 + 67.0 * F64(bells.find(bell) else 0) }

// A barrel with fewer steps is drawn thinner.
fn radius_for(size: Size) -> F64 { (26.0 + F64(size)).clamp(32.0, 66.0) }

pub fn reading_height(size: Size) -> F64 { height(radius_for(size) + pin_length, reading_angle) }

fn height(radius: F64, angle: F64) -> F64 { axle_y - radius * angle.sin() }

fn angle_of(step: F64, position: F64, size: Size) -> F64 {
  reading_angle - (step - position) * tau / F64(max(size, 1))
}

fn is_in_view(angle: F64) -> Bool { angle.cos() > 0.0 }

pub view Drum() {
  live size = player.barrel.size()
  live radius = radius_for(@size)
  live seam = angle_of(-0.5, player.pose.position, @size)

  <defs>
    <linearGradient id="barrel-metal" x2="0" y2="1">
      <stop offset="0" stop-color="#3c2c10"/>
      <stop offset="0.28" stop-color="#96742f"/>
      <stop offset="0.55" stop-color="#6e5320"/>
      <stop offset="1" stop-color="#21180a"/>
    </linearGradient>
  </defs>
  <rect class="axle" x="14" y={axle_y - 5.0} width="652" height="10"/>
  <rect
    x={left_end}
    y={axle_y - @radius}
    width={right_end - left_end}
    height={@radius * 2.0}
    rx="5"
    fill="url(#barrel-metal)"
  />
  <rect class="collar" x={left_end} y={axle_y - @radius} width="40" height={@radius * 2.0} rx="5"/>
  if is_in_view(@seam) {
    <line
      class="seam"
      x1={left_end}
      x2={right_end}
      y1={height(@radius, @seam)}
      y2={height(@radius, @seam)}
    />
  }
  <Gear radius={@radius + 6.0} turn={@seam}/>
  for step, note in player.barrel.pins key step {
    <Step step={step} note={note} radius={@radius}/>
  }
  for index, chime in player.chimes {
    start = player.barrel.starts.get(index) else continue
    angle = angle_of(F64(start), player.pose.position, @size)
    if is_in_view(angle) and not chime.notes.is_empty() {
      <g
        class="start color-{chime.id}"
        transform="translate({left_end + 11.0 + F64(index % 2) * 18.0} {height(@radius, angle)}) scale(1 {angle.cos()})"
      >
        <circle r="8"/>
        <text>"{index + 1}"</text>
      </g>
    }
  }
}

view Step(step: Size, note: Note, radius: F64) {
  live angle = angle_of(F64(step), player.pose.position, player.barrel.size())

  if not is_in_view(@angle) { return }

  (foot, top) = (height(radius, @angle), height(radius + pin_length, @angle))

  <line class="rule" x1={left_end + 40.0} x2={right_end} y1={foot} y2={foot}/>
  if note != :rest {
    <g
      class="pin color-{player.chime?.id else 0}"
      class.in-tune={player.steps_in_tune.has(step)}
      data-step={step + 1}
      transform="translate({track_x(note)} 0)"
    >
      <line y1={foot + 1.5} y2={top}/>
      <circle cy={top} r="3.8"/>
    </g>
  }
}

view Gear(radius: F64, turn: F64) {
  <rect
    x={right_end + 4.0}
    y={axle_y - radius}
    width="22"
    height={radius * 2.0}
    rx="3"
    fill="url(#barrel-metal)"
  />
  for tooth in 0..16 {
    // The teeth that go out of sight at the top come back at the bottom.
    angle = (turn + F64(tooth) * pi / 16.0).floor_mod(pi) - pi / 2.0
    y = height(radius, angle)
    <line
      class="tooth"
      x1={right_end + 4.0}
      x2={right_end + 26.0}
      y1={y}
      y2={y}
      stroke-width={5.0 * angle.cos()}
    />
  }
}
