// A tune as a grid to press, with a row for each bell and a column for each step. The cells are
// left out of the tab order, since the Notes field does the same job for a keyboard. The locks
// are in it, and go along the top, where a finger can't hit Remove by mistake.
import icons { Icon }
import ../rules/locks
import ../rules/notes { Note, bells, max_notes }
import ../rules/score { Chime }
import ../state/editing
import ../state/player
import ./sideways { Sideways }

fn toggle(chime: Chime, at: Size, bell: Note) {
  if chime.notes.get(at) != bell { player.tap(bell) }
  editing.update(locks.after_press(chime, at, bell))
}

fn remove_step(chime: Chime, at: Size) {
  shorter = locks.after_edit(chime, :remove(at)) else return
  editing.update(shorter)
}

pub view NoteGrid(chime: Chime) {
  <Sideways role="group" aria-label="Note grid">
    <div class="note-grid">
      <div class="letters" aria-hidden="true">
        for bell in bells.reversed() {
          <span>{bell.letter}</span>
        }
      </div>
      for at in 0..max_notes {
        <Column chime={chime} at={at}/>
      }
    </div>
  </Sideways>
}

view Column(chime: Chime, at: Size) {
  live is_locked = chime.locks.has(at)

  <div
    class="column"
    class.unused={at >= chime.notes.size}
    class.locked={@is_locked}
    class.now={player.note_of(chime.id) == at}
  >
    if at < chime.notes.size {
      <button
        class="plain lock"
        aria-label="Lock note {at + 1}"
        aria-pressed={@is_locked}
        on.click={editing.update(locks.with_lock_toggled(chime, at))}
      >
        <Icon name={if @is_locked { icons.lock } else { icons.lock_open }}/>
      </button>
    }
    for bell in bells.reversed() {
      <button
        class="plain cell"
        tabindex="-1"
        aria-label="{bell.letter} at note {at + 1}"
        aria-pressed={chime.notes.get(at) == bell}
        on.click={toggle(chime, at, bell)}
      ></button>
    }
    if at < chime.notes.size {
      <button
        class="plain remove"
        tabindex="-1"
        aria-label="Remove note {at + 1}"
        data-tip="Remove note {at + 1}"
        on.click={remove_step(chime, at)}
      >
        "×"
      </button>
    }
  </div>
}
