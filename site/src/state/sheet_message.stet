// What the page says after a press of Copy pinning sheet.
import widgets/toasts
import ../rules/sheet { NoSheet }
import ../rules/wording { chimes_are_over, steps }

pub type Outcome = copied(size: Size, differs: Bool) | browser_refused | no_sheet(NoSheet)

pub fn show(outcome: Outcome, is_room_refused: Bool) {
  (kind, duration) = style(outcome, is_room_refused)
  var sentences: List<Text> = [about_sheet(outcome)]
  if is_room_refused { sentences.push(about_refused_room(outcome)) }
  toasts.show(sentences.join(" "), kind: kind, duration: duration)
}

table style(outcome: Outcome, is_room_refused: Bool) -> (toasts.Kind, Duration) {
  :copied(_, false) | false => (:success, 5s)
  :copied(_, true)  | false => (:success, 10s)
  :copied(..)       | true  => (:warning, 10s)
  :browser_refused  | _     => (:error, 5s)
  :no_sheet(_)      | _     => (:error, 10s)
}

fn about_sheet(outcome: Outcome) -> Text {
  match outcome {
    :copied(_, false) => "Copied the pinning sheet."
    :copied(_, true) => "Copied the pinning sheet. It differs from the chart, since blank steps "
      + "would break a chime that crosses the seam."
    :browser_refused => "This browser wouldn’t copy the pinning sheet."
    :no_sheet(:over(count)) => "Nothing was copied. {chimes_are_over(count)}."
    :no_sheet(:no_pinning(room)) => "Nothing was copied. The chimes only fit by crossing the seam, "
      + "and no barrel of exactly {room} steps can play them."
  }
}

fn about_refused_room(outcome: Outcome) -> Text {
  ending = if outcome is :copied(size, _) { ", so the sheet has {steps(size)}." } else { "." }
  "The room that you typed was refused{ending}"
}
