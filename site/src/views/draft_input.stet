// A field that shows a draft, and lets it hear Undo and Redo before the page does. The browser's
// own Undo never comes to a time field, for which it keeps no history.
import ../state/drafts
import ../state/undo_keys

pub view DraftInput(draft: drafts.draft, ...input) {
  <input
    value={draft.text}
    on.keydown={undo_keys.key_in_field(event, draft)}
    on.beforeinput={undo_keys.input_in_field(event, draft)}
    ...
  />
}
