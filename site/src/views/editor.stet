// The form for the selected chime.
import icons { Icon }
import ../rules/day { first_hourly_time, hourly_curfew }
import ../rules/locks
import ../rules/notes { Tune, read_tune, spell }
import ../rules/score { Chime, Repeat, clock_text, max_name_bytes, read_clock }
import ../state/drafts
import ../state/editing
import ../state/history
import ../state/player
import ../state/selection
import ../state/workshop
import ./draft_input { DraftInput }
import ./note_grid { NoteGrid }

pub view Editor() {
  <section class="panel editor" id="editor" aria-label="Editor" tabindex="-1">
    if selection.chime is some(chime) {
      <ChimeForm key={chime.id} chime={chime}/>
    } else {
      <p class="empty">"The barrel is bare. Add a chime, and write its tune here."</p>
    }
  </section>
}

view ChimeForm(chime: Chime) {
  live number = (workshop.current.index_of(chime.id) else 0) + 1

  <div class="form color-{chime.id}" on.focusout={history.finish_typing()}>
    <div class="title">
      <span class="mark">"{@number}"</span>
      <input
        id="chime-name"
        aria-label="Name"
        maxlength="30"
        autocomplete="off"
        value={chime.name}
        on.input={editing.update_by_typing(Chime {
          ..chime,
          name: value.first_bytes(max_name_bytes),
        })}
      />
      <button disabled={chime.notes.is_empty()} on.click={player.play_chime(chime.id)}>
        <Icon name={icons.bell_ring}/>
        "Ring it"
      </button>
      <button
        class="ghost icon"
        aria-label="Remove this chime"
        data-tip="Remove this chime"
        on.click={editing.remove(chime.id)}
      >
        <Icon name={icons.trash}/>
      </button>
    </div>
    <AllLocks chime={chime}/>
    <NoteGrid chime={chime}/>
    <div class="fields">
      <NotesField chime={chime}/>
      <Timing chime={chime}/>
    </div>
  </div>
}

view AllLocks(chime: Chime) {
  <div class="all-locks">
    <p>"Suggestions spare locked notes."</p>
    <button
      class="small ghost"
      disabled={chime.notes.is_empty()}
      on.click={editing.update(locks.with_all_locks(chime, true))}
    >
      "Lock all"
    </button>
    <button
      class="small ghost"
      disabled={chime.notes.is_empty()}
      on.click={editing.update(locks.with_all_locks(chime, false))}
    >
      "Unlock all"
    </button>
  </div>
}

view Timing(chime: Chime) {
  <label>
    "Rings"
    <select value={chime.repeat} on.change={editing.update(Chime { ..chime, repeat: value })}>
      for repeat in Repeat.all {
        <option value={repeat.name}>{repeat.label}</option>
      }
    </select>
  </label>
  if chime.repeat == :daily {
    <TimeField chime={chime}/>
  } else {
    <p class="hours">"Quiet from {clock_text(hourly_curfew)} to {clock_text(first_hourly_time)}"</p>
  }
}

// A time that's half entered stays in the field until it's left, and doesn't change the chime.
view TimeField(chime: Chime) {
  live draft = drafts.draft(clock_text(chime.time))

  fn enter(text: Str) {
    time = read_clock(text)
    if time is none { @draft.type("") } else { @draft.finish() }
    editing.update_by_typing(Chime { ..chime, time: time else chime.time })
  }

  <label>
    "At"
    <DraftInput draft={@draft} type="time" on.input={enter(value)} on.blur={@draft.finish()}/>
  </label>
}

view NotesField(chime: Chime) {
  live draft = drafts.draft(spell(chime.notes))
  live mistake = mistake_in(@draft.text)

  // The grid, Undo or a suggestion can change the notes, and the typing is then out of date.
  task drop_stale_draft {
    restart on chime.notes

    if not reads_as(@draft.text, chime.notes) { @draft.finish() }
  }

  fn enter(text: Str) {
    @draft.type(text)
    typed = read_tune(text) catch _ { return }
    editing.update_by_typing(locks.after_typing(chime, typed))
  }

  <label class="notes">
    "Notes: press the grid, or type them here"
    <DraftInput
      draft={@draft}
      aria-label="Notes"
      placeholder="C E G - C'"
      autocomplete="off"
      autocapitalize="characters"
      spellcheck="false"
      aria-invalid={not @mistake.is_empty()}
      aria-describedby="notes-mistake"
      on.input={enter(value)}
      on.blur={if @mistake.is_empty() { @draft.finish() }}
    />
  </label>
  <p class="mistake danger" id="notes-mistake" role="alert">{@mistake}</p>
}

fn reads_as(text: Str, notes: Tune) -> Bool {
  (read_tune(text) == notes) catch _ { false }
}

fn mistake_in(text: Str) -> Text {
  _ = read_tune(text) catch mistake { return mistake.message() }
  ""
}
