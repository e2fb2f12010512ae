import test_tabs { BoundingBox, BrowserTab, css, open_blank_tab, wait }
import ./page_helpers { record_flaw }

with test_tabs

const slider = "Move the zero mark"

// A new weld on a phone, with slag 20 long at 100.
fn on_a_phone() -> BrowserTab {
  tab = open_blank_tab()
  tab.add_touch_screen()
  tab.resize(360, 740)
  tab.visit("/")
  for button in ["New weld", "Next: earlier repairs", "No, never"] { tab.click(button) }

  record_flaw(tab, "Slag", 100, 20)
  tab
}

// Scrolls the slider to the middle of the window, and lets the page come to rest.
fn centered(tab: BrowserTab) -> BoundingBox {
  tab.hover(slider)
  tab.scroll_by(slider, 0.0, tab.bounding_box(slider).y - 360.0)
  wait(1s)
  tab.bounding_box(slider)
}

fn mark(tab: BrowserTab) -> Text { tab.texts(css(".zero-slider small")).join("") }

test "a swipe down from the slider only scrolls, and a drag of its handle moves the mark" {
  set_time_limit(120s)
  tab = on_a_phone()
  box = centered(tab)
  tab.finger_down(slider, box.width / 2.0, 12.0)
  tab.finger_move(slider, box.width / 2.0, 262.0)
  tab.finger_up()
  expect tab.bounding_box(slider).y > box.y + 200.0
  expect mark(tab) == "At the top" and tab.value(slider) == "0"
  expect tab.texts(css(".log tbody td:nth-child(2)")) == ["100 mm"]

  record_flaw(tab, "Slag", 125, 35)
  tab.click("That's every flaw")
  expect tab.texts(css(".verdict")) == ["Repair"] and tab.texts(css("cite")) == ["Clause 3, Length"]
  expect tab.texts(css(".sections strong")) == ["Grind out 75 to 185 mm"]
  expect tab.count(css(".moved-zero")) == 0

  // The mark follows the finger before it's lifted.
  _ = centered(tab)
  tab.finger_down(slider, 8.0, 12.0)
  tab.finger_move(slider, box.width / 2.0, 12.0)
  expect mark(tab) == "509 mm past the top"
  tab.finger_up()
  expect mark(tab) == "509 mm past the top"
}
