// The plan to fit, which shows while the chimes are over their room.
import ../rules/plans { Line }
import ../rules/room { Fit, Room, fit }
import ../rules/wording { chimes_are_over, steps }
import ../state/advisor
import ../state/player
import ../state/workshop
import ./suggestions { Difference, describe }

// The panel goes once the chimes fit, and would take the keyboard's place with it.
fn apply_plan() {
  advisor.accept_plan()
  if workshop.fit is some(:spare(_)) { Window.focus("suggestions") }
}

pub view Plan() {
  room = workshop.room else return
  some(:over(excess)) = workshop.fit else return

  <section class="panel plan" aria-label="A plan to fit" tabindex="-1">
    <header>
      <h2>"A plan to fit"</h2>
      <p class="muted">"It takes one card after another, and edits no chime twice."</p>
    </header>
    match advisor.plan {
      none => <p class="muted">"Working out a plan…"</p>
      some([]) => <p class="outcome">
        "{chimes_are_over(excess)}, and there’s no card to make a plan from."
      </p>
      some(lines) => {
        <ol>
          for at, line in lines key line.card.index {
            <Row line={line} on.hear={player.try_out(lines[..at + 1].map(it => it.card))}/>
          }
        </ol>
        <footer>
          <p class="outcome">{outcome(lines[lines.size - 1].steps, room)}</p>
          <button on.click={apply_plan()}>"Apply the plan"</button>
        </footer>
      }
    }
  </section>
}

view Row(line: Line, on.hear) {
  chime = workshop.current.chimes.get(line.card.index) else return

  <li class="color-{chime.id}">
    <span class="mark">"{line.card.index + 1}"</span>
    <strong>{chime.title()}</strong>
    <div class="edit">
      <p>{describe(line.card.change, chime.notes)}</p>
      <Difference change={line.card.change} tune={chime.notes}/>
    </div>
    <b class="after">"Leaves {steps(line.steps)}"</b>
    <button
      class="small ghost"
      aria-label="Hear the plan’s edit to {chime.title()}"
      on.click={on.hear()}
    >
      "Hear it"
    </button>
  </li>
}

fn outcome(size: Size, room: Room) -> Text {
  "This plan leaves {steps(size)}, " + match fit(size, room) {
    :spare(_) => "so the chimes will fit your room of {room}."
    :over(count) => "and falls {steps(count)} short. Apply it, and the next plan starts afresh."
  }
}
