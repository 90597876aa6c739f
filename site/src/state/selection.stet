// Which chime is in the editor.
import ../rules/score { Chime, Id }
import ./history
import ./workshop

pub var chosen: Id? = none

// The first chime stands in until one is chosen, or if that one has gone.
pub live chime: Chime? =
  workshop.current.chimes.first_where(it => it.id == @chosen) else workshop.current.chimes.first()

pub fn choose(id: Id?) {
  @chosen = id
  history.finish_typing()
}
