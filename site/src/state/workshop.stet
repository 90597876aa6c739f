// The chimes that are being worked on, and their barrel. Each change is saved, and can be undone.
import storage
import extra/undo
import widgets/toasts
import ../rules/barrel { Barrel }
import ../rules/edits { Suggestion }
import ../rules/examples { Example }
import ../rules/plans
import ../rules/room { Fit, Room }
import ../rules/score { Chime, Id, Score }

// Earlier builds saved the chimes here. They stand until the first change.
live inherited = storage.slot("chimes", Example.castle.score())

// Only this area outlasts a crash of the browser. The history is forgotten because Undo would
// otherwise erase what another tab has done.
live saved =
  storage.slot("chimes", @inherited.value, area: :unsent, on.outside_change: forget_history())

// The selection is undone with the score, so that the editor shows what came back.
data Snapshot { score: Score, chosen: Id? }

var history = undo.History<Snapshot>.new(max_steps: 200)
var chosen: Id? = none

// Whether the last step to undo is typing that's still going on.
pub var is_typing = false

// Another clock, to take the place of all the chimes.
pub type Offer = example(Example) | link(Score)

// The offer that's waiting for an answer.
pub var offered: Offer? = none

pub live current = @saved.value
pub live tunes = @current.tunes()
pub live locks = @current.locks()
pub live limit = @current.room
pub live barrel = Barrel(@tunes)
pub live fit: Fit? = @limit.map(steps => room.fit(@barrel.size(), steps))
pub live is_unreadable = @saved.is_unreadable or (@saved.found is none and @inherited.is_unreadable)
pub live can_undo = @history.can_undo()
pub live can_redo = @history.can_redo()

// The first chime stands in until one is chosen, or if that one has gone.
pub live selected: Chime? =
  @current.chimes.first_where(chime => chime.id == @chosen) else @current.chimes.first()

pub fn select(id: Id) {
  @chosen = id
  finish_typing()
}

pub fn add_chime() {
  var number = @current.chimes.size + 1
  while @current.chimes.any(chime => chime.name == "Chime {number}") { number += 1 }
  var next = copy @current
  id = next.add("Chime {number}", Random.below(1_000_000_000)) else return
  replace_all(next)
  select(id)
}

pub fn update(chime: Chime) { replace_all(with_chime(chime)) }

// Like `update`, but all that's typed until `finish_typing` is one step to undo.
pub fn update_by_typing(chime: Chime) {
  next = with_chime(chime)
  if next == @current { return }
  if @is_typing { @saved.set(next) } else { replace_all(next) }
  @is_typing = true
}

pub fn finish_typing() { @is_typing = false }

pub fn remove(id: Id) {
  var next = copy @current
  next.remove(id)
  replace_all(next)
}

// However many cards there are, this is one step to undo.
pub fn apply(cards: [Suggestion]) { replace_all(plans.applied(@current, cards)) }

pub fn set_room(steps: Room?) {
  var next = copy @current
  next.room = steps
  replace_all(next)
}

// After a crash, the page opens on an older save, and the latest comes back a moment later. Nothing
// says when there's none to come, but storage does that job before it answers for any file.
pub fn wait_for_latest_save() { _ = await Storage.get_file("chimes") }

// Undo doesn't outlast the tab, so someone's own chimes are only replaced if they agree.
pub fn offer(other: Offer) {
  if other.score() == @current { return }
  @offered = other
  is_example = Example.all.any(example => example.score() == @current)
  if is_example and not @is_unreadable { accept_offer() }
}

pub fn accept_offer() {
  other = @offered.take() else return
  replace_all(other.score())
  if other is :example(example) {
    toasts.show("Opened “{example.title}”. Undo brings back the chimes that you had.")
  }
}

pub fn decline_offer() { @offered = none }

fn Offer.score(self) -> Score {
  match self {
    :example(example) => example.score()
    :link(sent) => sent
  }
}

fn replace_all(next: Score) {
  finish_typing()
  if next == @current { return }
  @history.record(snapshot())
  @saved.set(next)
}

pub fn undo_change() {
  var now = snapshot()
  if @history.undo(edit now) { restore(now) }
}

pub fn redo_change() {
  var now = snapshot()
  if @history.redo(edit now) { restore(now) }
}

fn with_chime(chime: Chime) -> Score {
  var next = copy @current
  next.update(chime)
  next
}

fn snapshot() -> Snapshot { Snapshot { score: @current, chosen: @chosen } }

fn restore(earlier: Snapshot) {
  finish_typing()
  @chosen = earlier.chosen
  @saved.set(earlier.score)
}

fn forget_history() {
  finish_typing()
  @history.clear()
}
