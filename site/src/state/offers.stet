// The offer of another clock, to take the place of all the chimes.
import widgets/toasts
import ../rules/examples { Example }
import ../rules/score { Score }
import ./history
import ./saving
import ./workshop

pub type Offer = example(Example) | link(Score)

// The offer that the page is asking about.
pub var waiting: Offer? = none

// Undo doesn't outlast the tab, so someone's own chimes are only replaced if they agree.
pub fn make(offer: Offer) {
  if offer.score() == workshop.current { return }
  @waiting = offer
  is_example = Example.all.any(example => example.score() == workshop.current)
  if is_example and not saving.is_unreadable { accept() }
}

pub fn accept() {
  offer = @waiting.take() else return
  history.change(offer.score())
  if offer is :example(example) {
    toasts.show("Opened “{example.title}”. Undo brings back the chimes that you had.")
  }
}

pub fn decline() { @waiting = none }

fn Offer.score(self) -> Score {
  match self {
    :example(example) => example.score()
    :link(sent) => sent
  }
}
