// Copying the pinning sheet, to take to the bench.
import widgets/toasts
import ../rules/sheet { NoSheet }
import ./workshop

pub action copy_sheet() {
  skip if running

  barrel = sheet.barrel_for(workshop.current) catch reason {
    toasts.show("Nothing was copied. {explain(reason)}", kind: :error, duration: 10s)
    return
  }

  is_as_charted = barrel.only_adds_blanks_to(workshop.barrel)
  if not await Clipboard.write(sheet.write(workshop.current.chimes, barrel)) {
    toasts.show("This browser wouldn’t copy the pinning sheet.", kind: :error)
  } else if is_as_charted {
    toasts.show("Copied the pinning sheet.", kind: :success)
  } else {
    toasts.show(
      "Copied the pinning sheet. It differs from the chart, since blank steps would break a chime "
        + "that crosses the seam.",
      kind: :success,
      duration: 10s,
    )
  }
}

fn explain(reason: NoSheet) -> Text {
  match reason {
    :over(steps) => "The chimes are {steps.with_noun("step", "steps")} over."
    :no_pinning(room) => "The chimes only fit by crossing the seam, and no barrel of exactly "
      + "{room} steps can play them."
  }
}
