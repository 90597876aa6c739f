// Copying the pinning sheet, to take to the bench.
import widgets/toasts
import ../rules/sheet { NoSheet }
import ./room_entry
import ./workshop

const room_refused = "The room that you typed was refused"

pub live differs_from_chart = sheet.differs_from_chart(workshop.tunes, workshop.limit)

pub action copy_sheet() {
  overlap if running

  // The field may not have been left yet, and its refusal may be off the screen.
  room_entry.enter()
  is_refused = room_entry.is_refused
  aside = if is_refused { " {room_refused}." } else { "" }
  barrel = sheet.barrel_for(workshop.current) catch reason {
    toasts.show("Nothing was copied. {explain(reason)}{aside}", kind: :error, duration: 10s)
    return
  }

  var cautions = ""
  if @differs_from_chart {
    cautions += " It differs from the chart, since blank steps would break a chime that crosses "
      + "the seam."
  }

  if is_refused {
    cautions += " {room_refused}, so the sheet has {barrel.size().with_noun("step", "steps")}."
  }

  if not await Clipboard.write(sheet.write(workshop.current.chimes, barrel)) {
    toasts.show("This browser wouldn’t copy the pinning sheet.{aside}", kind: :error)
  } else {
    toasts.show(
      "Copied the pinning sheet.{cautions}",
      kind: if is_refused { :warning } else { :success },
      duration: if cautions.is_empty() { 5s } else { 10s },
    )
  }
}

fn explain(reason: NoSheet) -> Text {
  match reason {
    :over(steps) => "The chimes are {steps.with_noun("step", "steps")} over."
    :no_pinning(room) => "The chimes only fit by crossing the seam, and no barrel of exactly "
      + "{room} steps can play them."
  }
}
