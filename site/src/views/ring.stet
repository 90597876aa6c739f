// The barrel seen from its end, with an arc for each chime. It's read clockwise from the seam.
import math { tau }
import ../rules/sharing { Arc }
import ../state/player
import ../state/selection
import ../state/workshop

const drum_radius = 118.0
const first_lane_radius = 140.0
const room_for_lanes = 56.0
const most_lettered_steps = 56

data Point { x: F64, y: F64 }

fn point(radius: F64, turns: F64) -> Point {
  Point { x: radius * (turns * tau).sin(), y: -radius * (turns * tau).cos() }
}

// How far round the middle of a step is, as a fraction of a turn.
fn turns_to(step: F64, size: Size) -> F64 { (step + 0.5) / F64(size) }

pub view Ring() {
  live size = workshop.barrel.size()
  live arcs = sharing.arcs(workshop.barrel, workshop.tunes)
  live lane_count = (@arcs.map(arc => arc.lane).max() else 0) + 1
  live lane_width = min(room_for_lanes / F64(@lane_count), 19.0)

  <svg class="ring" viewBox="-200 -206 400 400" role="img" aria-label="The barrel, end on">
    <circle class="drum" r={drum_radius}/>
    <circle class="hub" r="86"/>
    <line class="seam" x1="0" y1="-86" x2="0" y2="-192"/>
    <text class="seam-label" y="-197">"seam"</text>
    <Needle/>
    <Steps/>
    for arc in @arcs {
      <ChimeArc arc={arc} size={@size} width={@lane_width}/>
    }
    for arc in @arcs {
      <StartMark arc={arc} size={@size} width={@lane_width}/>
    }
    <text class="size" y="4">"{@size}"</text>
    <text class="unit" y="30">
      if @size == 1 { "step round" } else { "steps round" }
    </text>
  </svg>
}

// Points at the step that's under the hammers.
view Needle() {
  live size = workshop.barrel.size()

  if @size == 0 or player.kind is none or player.kind == :trial { return }

  degrees = (turns_to(player.pose.position, @size) * 360.0).floor_mod(360.0)

  <g class="needle" transform="rotate({degrees.to_fixed(1)})">
    <path d="M 0 -88 L -7 -72 H 7 Z"/>
    <line y1="-88" y2="-192"/>
  </g>
}

view Steps() {
  live pins = workshop.barrel.pins
  live readers = sharing.readers(workshop.barrel, workshop.tunes)
  live pin_radius = min(220.0 / F64(max(@pins.size, 1)), 3.6)

  for step, note in @pins key step {
    turns = turns_to(F64(step), @pins.size)
    <g class="step" class.shared={(@readers.get(step) else 0) > 1}>
      if note != :rest {
        pin = point(drum_radius + 4.0, turns)
        <circle cx={pin.x} cy={pin.y} r={@pin_radius}/>
      }
      if @pins.size <= most_lettered_steps {
        letter = point(drum_radius - 15.0, turns)
        <text x={letter.x} y={letter.y}>{note.letter}</text>
      }
    </g>
  }
}

fn lane_radius(arc: Arc, width: F64) -> F64 { first_lane_radius + F64(arc.lane) * width }

view ChimeArc(arc: Arc, size: Size, width: F64) {
  chime = workshop.current.chimes.get(arc.index) else return

  // A tune that goes round more than once is drawn once round.
  sweep = min(F64(arc.length - 1) / F64(size), 0.999)

  <path
    class="arc color-{chime.id}"
    class.selected={selection.chime?.id == chime.id}
    class.ringing={player.note_of(chime.id) is not none}
    d={arc_path(lane_radius(arc, width), turns_to(F64(arc.start), size), sweep)}
    stroke-width={width * 0.55}
    role="presentation"
    data-tip={chime.title()}
    on.click={selection.choose(chime.id)}
  />
}

view StartMark(arc: Arc, size: Size, width: F64) {
  chime = workshop.current.chimes.get(arc.index) else return
  at = point(lane_radius(arc, width), turns_to(F64(arc.start), size))

  <g class="start color-{chime.id}" transform="translate({pair(at)})">
    <circle r={max(width * 0.48, 6.5)}/>
    <text>"{arc.index + 1}"</text>
  </g>
}

fn arc_path(radius: F64, from: F64, sweep: F64) -> Text {
  (start, end) = (point(radius, from), point(radius, from + sweep))
  long_way = if sweep > 0.5 { 1 } else { 0 }
  "M {pair(start)} A {radius} {radius} 0 {long_way} 1 {pair(end)}"
}

fn pair(at: Point) -> Text { "{at.x.to_fixed(1)} {at.y.to_fixed(1)}" }
