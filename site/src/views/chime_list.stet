// The list of chimes, which says when each one rings and where it is on the barrel.
import icons { Icon }
import ../rules/barrel { max_tunes }
import ../rules/score { Chime, clock_text }
import ../rules/sharing
import ../state/editing
import ../state/player
import ../state/selection
import ../state/workshop

fn add_chime() {
  editing.add_chime()
  Window.focus("chime-name")
}

// On a phone the editor is below the list, where it might be missed.
fn open_in_editor(chime: Chime) {
  selection.choose(chime.id)
  if Window.matches_media("(max-width: 48rem)") { Window.scroll_into_view("editor") }
}

pub view ChimeList() {
  <section class="panel chimes" aria-label="Chimes">
    <header>
      <h2>"Chimes"</h2>
      <span class="muted">"{workshop.current.chimes.size} of {max_tunes}"</span>
    </header>
    <ol tabindex="-1">
      for index, chime in workshop.current.chimes {
        <Row index={index} chime={chime}/>
      }
    </ol>
    <button class="add" disabled={workshop.current.is_full()} on.click={add_chime()}>
      <Icon name={icons.plus}/>
      if workshop.current.is_full() { "The clock is full" } else { "Add a chime" }
    </button>
  </section>
}

view Row(index: Size, chime: Chime) {
  live is_selected = selection.chime?.id == chime.id

  <li
    class="color-{chime.id}"
    class.selected={@is_selected}
    class.ringing={player.note_of(chime.id) is not none}
  >
    <button
      class="plain"
      aria-label="Edit {chime.title()}"
      aria-pressed={@is_selected}
      aria-describedby={if chime.locks.is_empty() { none } else { "locks-{chime.id}" }}
      on.click={open_in_editor(chime)}
    >
      <span class="mark">"{index + 1}"</span>
      <strong>{chime.title()}</strong>
      <time>{when(chime)}</time>
      <small>{whereabouts(index, chime)}</small>
      if not chime.locks.is_empty() {
        <span class="locks" id="locks-{chime.id}">
          <Icon name={icons.lock}/>
          if chime.locks.size == chime.notes.size {
            "All locked"
          } else {
            "{chime.locks.size} locked"
          }
        </span>
      }
    </button>
  </li>
}

fn when(chime: Chime) -> Text {
  if chime.repeat.past is some(past) {
    "hourly :{past.zero_pad(2)}"
  } else {
    clock_text(chime.time)
  }
}

fn whereabouts(index: Size, chime: Chime) -> Text {
  notes = chime.notes.size.with_noun("note", "notes")
  match sharing.place(workshop.barrel, workshop.tunes, index) {
    :nowhere => "No notes yet"
    :inside(host) => "Free, inside {workshop.current.chimes[host].title()}"
    :pinned(_) if chime.notes.size > workshop.barrel.size() => "{notes}, in more than one turn"
    :pinned(0) => "{notes}, none shared"
    :pinned(shared) => "{notes}, {shared} shared"
  }
}
