import test_tabs { BrowserTab, css, open_tab }
import ./page_helpers { at_flaws, place, slide }

with test_tabs

// Takes a point as shares of the drawing's width and height.
fn point(tab: BrowserTab, across: F64, down: F64) {
  box = tab.bounding_box(css(".marking"))
  tab.point_at(css(".marking"), box.width * across, box.height * down)
}

fn typed(tab: BrowserTab) -> (Text, Text) {
  (tab.value("Where does it start?"), tab.value("How long is it?"))
}

// The diagonals are an eighth of 1018 mm, or 127 mm, on each side of the top.
test "a drag marks the same arc in either direction, and ends when it's let go" {
  tab = at_flaws()
  (from, to) = each((0.25, 0.75), (0.75, 0.25))
  point(tab, from, 0.25)
  tab.pointer_down()
  point(tab, 0.5, 0.2)
  point(tab, to, 0.25)
  tab.pointer_up()
  point(tab, 0.75, 0.75)
  expect typed(tab) == ("891", "254") and tab.count(css(".dial .draft")) == 1
}

test "a click sets just the start, measured from wherever the zero mark is" {
  tab = at_flaws()
  slide(tab, 100)
  place(tab, 1, 20)
  point(tab, 0.75, 0.25)
  tab.pointer_down()
  tab.pointer_up()
  expect typed(tab) == ("27", "20")
}

test "a drag does nothing once the verdict is up" {
  tab = open_tab("/")
  point(tab, 0.75, 0.25)
  tab.pointer_down()
  tab.pointer_up()
  expect not tab.is_disabled("Move the zero mark")
  tab.click("Flaws")
  expect typed(tab) == ("", "")
}

test "a second finger is ignored, and a canceled drag puts the fields back" {
  tab = at_flaws()
  place(tab, 1, 20)
  side = tab.bounding_box(css(".marking")).width
  tab.finger_down(css(".marking"), side * 0.25, side * 0.25)
  tab.finger_down(css(".marking"), side * 0.25, side * 0.75, finger: 2)
  tab.finger_move(css(".marking"), side * 0.75, side * 0.25)
  tab.finger_move(css(".marking"), side * 0.5, side * 0.8, finger: 2)
  expect typed(tab) == ("891", "254")
  tab.cancel_touch()
  expect typed(tab) == ("1", "20")
}
