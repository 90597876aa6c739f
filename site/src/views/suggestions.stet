// The edits that would save the most room, each on a card.
import ../rules/edits { Edit, Suggestion }
import ../rules/notes { Note, Tune, max_notes }
import ../rules/wording
import ../state/advisor
import ../state/player
import ../state/pressing
import ../state/workshop

const most_shown = 4

pub view Suggestions() {
  if workshop.barrel.size() == 0 { return }
  <section
    class="panel suggestions"
    class.bare={advisor.found_nothing}
    id="suggestions"
    aria-label="Suggestions"
    tabindex="-1"
    on.pointerdown={pressing.begin()}
    on.mouseup={pressing.end()}
  >
    <header>
      <h2>"One note from a smaller barrel"</h2>
      <p class="muted">
        "Each saving is for that edit alone. Make one, and the rest are worked out again."
      </p>
    </header>
    match advisor.suggestions {
      none => <p class="nothing waiting">"Trying every single-note edit…"</p>
      some(found) if found.is_empty() => <p class="nothing">
        "No single-note edit makes this barrel smaller, short of silencing a chime, "
        "leaving it sounding the same as another, "
        if workshop.locks.any(locks => not locks.is_empty()) { "disturbing what you’ve locked, " }
        "or taking it past {max_notes} notes."
      </p>
      some(found) => <ol>
        for suggestion in found[..min(found.size, most_shown)] key suggestion.index {
          <Card suggestion={suggestion}/>
        }
      </ol>
    }
  </section>
}

view Card(suggestion: Suggestion) {
  chime = workshop.current.chimes.get(suggestion.index) else return
  size = workshop.barrel.size()

  <li class="color-{chime.id}">
    <div class="heading">
      <span class="mark">"{suggestion.index + 1}"</span>
      <strong>{chime.title()}</strong>
      <b class="saving">"Saves {wording.steps(suggestion.saves)}"</b>
    </div>
    <p class="advice">{describe(suggestion.change, chime.notes)}</p>
    <Difference change={suggestion.change} tune={chime.notes}/>
    <div class="actions">
      <span class="sizes">"{size} → {size - suggestion.saves} steps"</span>
      <button
        class="small ghost"
        aria-label="Hear the edit to {chime.title()}"
        on.click={player.try_out([suggestion])}
      >
        "Hear it"
      </button>
      <button
        class="small"
        aria-label="Apply to {chime.title()}"
        on.click={advisor.accept(suggestion)}
      >
        "Apply"
      </button>
    </div>
  </li>
}

// The tune's letters, with the one that goes struck out and the one that comes picked out.
pub view Difference(change: Edit, tune: Tune) {
  <p class="difference" aria-hidden="true">
    for at in 0..=tune.size {
      is_here = at == change.position()
      if tune.get(at) is some(note) and is_here and change is not :insert(..) {
        <del>{note.letter}</del>
      }
      if is_here and change is :change(_, added) | :insert(_, added) { <ins>{added.letter}</ins> }
      if tune.get(at) is some(note) and (not is_here or change is :insert(..)) {
        <span>{note.letter}</span>
      }
    }
  </p>
}

pub fn describe(change: Edit, tune: Tune) -> Text {
  match change {
    :change(at, note) => "Change note {at + 1} from {name(tune[at])} to {name(note)}"
    :remove(at) => "Drop note {at + 1}, which is {name(tune[at])}"
    :insert(0, note) => "Add {name(note)} at the start"
    :insert(at, note) => "Add {name(note)} after note {at}"
  }
}

fn name(note: Note) -> Str {
  if note == :rest { "a rest" } else { note.letter }
}
