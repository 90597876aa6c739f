// Copying the pinning sheet.
import ../rules/sheet
import ./room_entry
import ./sheet_message { Outcome }
import ./workshop

pub live differs_from_chart = sheet.differs_from_chart(workshop.tunes, workshop.room)

pub action copy_sheet() {
  overlap if running

  // The field may not have been left yet, and its refusal may be off the screen.
  room_entry.enter()
  is_room_refused = room_entry.is_refused
  outcome = await write_to_clipboard()
  sheet_message.show(outcome, is_room_refused)
}

fn write_to_clipboard() -> Outcome {
  barrel = sheet.barrel_for(workshop.current) catch reason { return :no_sheet(reason) }

  // The chimes can change while the clipboard answers.
  differs = @differs_from_chart
  is_copied = await Clipboard.write(sheet.write(workshop.current.chimes, barrel))
  if is_copied { :copied(barrel.size(), differs) } else { :browser_refused }
}
