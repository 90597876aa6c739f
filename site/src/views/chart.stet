// The barrel unrolled, with each chime written under the steps that it reads.
import icons { Icon }
import ../rules/notes
import ../rules/sharing { Arc }
import ../state/pinning_sheet
import ../state/player
import ../state/pressing
import ../state/selection
import ../state/workshop
import ./sideways { Sideways }

const step_width = 26
const row_height = 48
const rows_top = 60

// A chime's bar is in the middle of its row. On a phone, its label goes in the gap above.
const bar_height = 23
const bar_top = (row_height - bar_height) / 2

fn left_of(column: Int) -> Int { column * step_width + 1 }

fn middle_of(column: Int) -> Int { left_of(column) + step_width / 2 }

pub view Chart() {
  live size = workshop.barrel.size()
  live arcs = sharing.arcs(workshop.barrel, workshop.tunes)

  // The chart goes on past the seam for as long as any chime does.
  live columns = max(@arcs.map(arc => arc.start + arc.length).max() else 0, @size)
  live width = left_of(@columns) + 1
  live height = rows_top + @arcs.size * row_height

  if @size == 0 { return }
  <section
    class="panel"
    aria-label="The barrel, unrolled"
    on.pointerdown={pressing.begin()}
    on.mouseup={pressing.end()}
  >
    <header>
      <h2>"The barrel, unrolled"</h2>
      <p class="muted">"Each column is one step. Chimes that share a column share its pin."</p>
      <button
        class="small"
        aria-describedby={if pinning_sheet.differs_from_chart { "sheet-differs" } else { none }}
        on.click={pinning_sheet.copy_sheet()}
      >
        <Icon name={icons.clipboard_list}/>
        "Copy pinning sheet"
      </button>
    </header>
    if pinning_sheet.differs_from_chart {
      <p class="alert warning" id="sheet-differs">
        "With this room, the pinning sheet differs from the chart. "
        "Take both the pins and the start marks from the sheet."
      </p>
    }
    <Sideways class="scroller" tabindex="0" role="group" aria-label="Pinning chart">
      <div class="sheet">
        <Labels arcs={@arcs}/>
        <svg
          class="chart"
          viewBox="0 0 {@width} {@height}"
          style.min-width="{@width * 3 / 4}px"
          style.max-width="{@width * 5 / 4}px"
          role="img"
          aria-label="The barrel reads {notes.spell(workshop.barrel.pins)}"
        >
          <Pins columns={@columns} height={@height}/>
          for row, arc in @arcs {
            <ChimeRow arc={arc} top={rows_top + row * row_height + bar_top}/>
          }
        </svg>
      </div>
    </Sideways>
  </section>
}

// The labels stay in view as the chart scrolls, and keep their size as it's scaled.
view Labels(arcs: List<Arc>) {
  <div class="labels">
    <div style.flex-grow={rows_top}></div>
    <ol style.flex-grow={arcs.size * row_height}>
      for arc in arcs {
        chime = workshop.current.chimes.get(arc.index) else continue
        <li class="color-{chime.id}">
          <span class="mark">"{arc.index + 1}"</span>
          <strong>{chime.title()}</strong>
          <small>"from step {arc.start + 1}"</small>
        </li>
      }
    </ol>
  </div>
}

view Pins(columns: Size, height: Int) {
  live size = workshop.barrel.size()
  live readers = sharing.readers(workshop.barrel, workshop.tunes)

  if @size == 0 { return }
  for column, note in workshop.barrel.read(0, columns) key column {
    step = column % @size
    if @readers[step] > 1 {
      <rect
        class="overlap"
        x={left_of(column) + 1}
        y="44"
        width={step_width - 2}
        height={height - 44}
      />
    }
    if step == 0 {
      <line class="seam" x1={left_of(column)} x2={left_of(column)} y1="0" y2={height}/>
    }
    <g class="pin" class.again={column >= @size}>
      <text class="step-number" x={middle_of(column)} y="8">"{step + 1}"</text>
      <rect x={left_of(column) + 1} y="18" width={step_width - 2} height="28" rx="4"/>
      <text class="letter" x={middle_of(column)} y="32">{note.letter}</text>
    </g>
  }
}

view ChimeRow(arc: Arc, top: Int) {
  chime = workshop.current.chimes.get(arc.index) else return

  <g
    class="tune color-{chime.id}"
    role="presentation"
    transform="translate({left_of(arc.start)} {top})"
    data-tip="{chime.title()}, from step {arc.start + 1}"
    on.click={selection.choose(chime.id)}
  >
    <rect class="bar" width={arc.length * step_width} height={bar_height} rx="5"/>
    for at, note in chime.notes key at {
      is_now = player.note_of(chime.id) == at
      if is_now {
        <rect class="playhead" x={at * step_width} width={step_width} height={bar_height} rx="5"/>
      }
      <text class="letter" class.now={is_now} x={at * step_width + step_width / 2} y="12">
        {note.letter}
      </text>
    }
  </g>
}
