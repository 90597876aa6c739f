// Another clock can come from the examples or from a link. Neither may cost someone their chimes.
import test_tabs { BrowserTab, TabStorageArea, css, open_tab }
import ../rules/examples { Example }
import ../rules/link
import ./helpers { daily_chimes, open_clock }

with test_tabs

fn names(tab: BrowserTab) -> List<Text> { tab.texts(css(".chimes strong")) }

test "picking an example and reloading doesn't lose the chimes that were written" {
  tab = open_clock(daily_chimes([("07:00", "C D")]))
  tab.click("Start from")
  tab.click("The nursery wing")
  tab.reload()
  expect names(tab) == ["Chime 1"]
}

type Source = menu | pasted_link | link_in_new_tab
type Answer = agree | refuse | escape | leave

// Returns the tab in which the other clock was asked for.
fn ask_for(example: Example, source: Source, tab: BrowserTab) -> BrowserTab {
  address = "/#{link.write(example.score())}"
  match source {
    :menu => {
      tab.click("Start from")
      tab.click(example.title)
    }
    :pasted_link => tab.visit(address)
    :link_in_new_tab => return open_tab(address)
  }

  tab
}

fn names_in(example: Example) -> List<Text> { example.score().chimes.map(chime => chime.title()) }

test "written chimes give way to another clock just when their writer agrees" {
  (source, answer) = (each(Source.all), each(Answer.all))
  example = each(Example.nursery, Example.bare)
  first = open_clock(daily_chimes([("07:00", "C D")]))
  tab = ask_for(example, source, first)
  expect names(first) == ["Chime 1"]
  match answer {
    :agree => tab.click("Open them")
    :refuse => tab.click("Keep mine")
    :escape => tab.press("escape")
    :leave => tab.reload()
  }

  expect tab.count(css("dialog")) == 0
  first.reload()
  expect names(first) == if answer == :agree { names_in(example) } else { ["Chime 1"] }
}

test "an example gives way to another clock with no question" {
  tab = ask_for(:nursery, each(Source.all), open_tab("/"))
  expect names(tab) == names_in(:nursery) and tab.count(css("dialog")) == 0
}

test "the page names the example that it has opened, and says how to go back" {
  tab = ask_for(:nursery, :menu, open_tab("/"))
  expect tab.is_visible("Opened “The nursery wing”. Undo brings back the chimes that you had.")
  expect tab.texts(css(".totals dd")) == ["48", "38", "10"]
}

const unreadable_notice =
  "The chimes that were saved in this browser can’t be read. A change here will take their place."

test "saved chimes that can't be read aren't passed off as the castle" {
  tab = open_tab("/")
  tab.store(:unsent, "chimes", `{"chimes":[{"id":0,"name":"Mine","notes":["c","c_sharp"]}]}`)
  tab.reload()
  expect tab.is_visible(unreadable_notice)
}

test "whatever is saved and can't be read is announced, and kept until its writer agrees" {
  area = each(TabStorageArea.unsent, TabStorageArea.local)
  (text, source) = each(
    (`{"chimes":[{"id":0,"na`, Source.menu),
    (`{"chimes":[{"id":0,"name":"Mine","repeat":"weekly"}]}`, Source.pasted_link),
    (`{"chimes":[{"id":0,"name":"A"},{"id":0,"name":"B"}]}`, Source.link_in_new_tab),
  )

  first = open_tab("/")
  expect not first.is_visible(unreadable_notice)
  first.store(area, "chimes", text)
  first.reload()
  tab = ask_for(:nursery, source, first)
  tab.click("Keep mine")
  expect tab.is_visible(unreadable_notice) and tab.stored(area, "chimes") == text

  ask_for(:nursery, :menu, tab).click("Open them")
  expect names(tab) == names_in(:nursery) and not tab.is_visible(unreadable_notice)
}
