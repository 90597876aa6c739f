// One press on the chart or on a card is enough, whatever is going on above it.
import test_tabs { BrowserTab, css, open_blank_tab, wait }
import ../state/belfry { Belfry }
import ./helpers { enter_room, said }
import ./listener { Listener }

with test_tabs, Belfry = Listener {}

const button = "Copy pinning sheet"
const room = "Room, in steps"

table Device | width: Int | height: Int {
  laptop     | 1280       | 800
  desktop    | 1920       | 1080
  phone      | 390        | 800
}

fn open_on(device: Device) -> BrowserTab {
  tab = open_blank_tab()
  if device == :phone { tab.add_touch_screen() }
  tab.resize(device.width, device.height)
  tab.visit("/")
  wait(1s)
  tab
}

// Scrolls down until the target is just in view, and holds it for a tenth of a second.
fn press(tab: BrowserTab, device: Device, target: Str) {
  tab.hover(css(".totals"))
  tab.scroll_by(css(".totals"), 0.0, tab.bounding_box(target).y + 60.0 - F64(device.height))
  if device == :phone {
    tab.finger_down(target, 20.0, 10.0)
    wait(100ms)
    tab.finger_up()
  } else {
    tab.point_at(target, 20.0, 10.0)
    tab.pointer_down()
    wait(100ms)
    tab.pointer_up()
  }
}

fn heading(tab: BrowserTab) -> Text? { tab.copied().map(sheet => "{sheet.lines()[0]}") }

test "a room that's typed over one with a plan is copied for at one press" {
  device = each(Device.all)
  tab = open_on(device)
  enter_room(tab, "33")
  wait(1s)
  tab.type(room, "45")
  press(tab, device, button)
  expect heading(tab) == "Barrel: 45 steps" and said(tab).starts_with("Copied the pinning sheet.")
}

test "a room that's typed and too small is explained at one press" {
  device = each(Device.all)
  tab = open_on(device)
  tab.type(room, "33")
  press(tab, device, button)
  expect heading(tab) is none and said(tab) == "Nothing was copied. The chimes are 6 steps over."
}

test "a press says that the room was refused, though the refusal is off the screen" {
  tab = open_on(:phone)
  tab.type(room, "48 steps")
  press(tab, :phone, button)
  expect heading(tab) == "Barrel: 39 steps" and tab.value(room) == ""
  expect said(tab)
    == "Copied the pinning sheet. The room that you typed was refused, so the sheet has 39 steps."
  toast = tab.bounding_box(css(".toast"))
  expect 0.0 <= toast.y and toast.y + toast.height <= 800.0
}

type Way = mouse | finger | key

const copied = "Copied the pinning sheet."
const refused = "The room that you typed was refused"
const over = "Nothing was copied. The chimes are 6 steps over."

// The room that stands, what's typed over it, the steps of the right sheet, and how the message
// ends. With Enter, the page is still working out a plan as the press begins.
const stories: List<(Str, Str, Int?, Str)> = [
  ("33", "", 39, copied),
  ("33", "39", 39, copied),
  ("20", "33", none, over),
  ("45", "33\n", none, over),
  ("45", "0", 45, "{refused}, so the sheet has 45 steps."),
  ("", "161\n", 39, "{refused}, so the sheet has 39 steps."),
  ("33", "lots", none, "{over} {refused}."),
]

test "any press copies the sheet for the room that then stands, or says why there's none" {
  set_time_limit(240s)
  way = each(Way.all)
  (standing, typing, steps, ending) = each(stories)
  device = if way == :finger { Device.phone } else { Device.laptop }
  tab = open_on(device)
  enter_room(tab, standing)
  wait(1s)
  tab.type(room, typing.trim())
  if typing.ends_with("\n") { tab.press("enter") }
  if way == :key { tab.press_in(button, "enter") } else { press(tab, device, button) }
  expect heading(tab) == steps.map(count => "Barrel: {count} steps")
  expect said(tab).ends_with(ending) and tab.count(css(".toast")) == 1
}

test "a press on one of the chart's rows isn't lost as a typed room brings a plan" {
  tab = open_on(:laptop)
  tab.type(room, "33")
  press(tab, :laptop, css(".tune.color-3"))
  expect tab.value("Name") == "Half hour" and tab.is_visible("The chimes are 6 steps over.")
}

test "a press on a card isn't lost as the page gets shorter, and the room is entered before it" {
  tab = open_on(:desktop)
  enter_room(tab, "33")
  wait(1s)
  tab.type(room, "45")
  tab.scroll_by(css(".totals"), 0.0, 9000.0)
  tab.point_at(css(".suggestions li:first-child button", text: "Apply"), 20.0, 10.0)
  tab.pointer_down()
  wait(1s)
  tab.pointer_up()
  expect tab.is_visible("The chimes fit, with 10 steps spare.")
  tab.press("control+z")
  expect tab.is_visible("The chimes fit, with 6 steps spare.")
}
