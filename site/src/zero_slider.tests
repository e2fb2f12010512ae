import random
import test_tabs { BoundingBox, BrowserTab, css, open_blank_tab, wait }
import ./page_helpers { column, record_flaw, slide }

with test_tabs

const slider = "Move the zero mark"

// A new weld on a phone, with slag 20 long at 100.
fn on_a_phone() -> BrowserTab {
  tab = open_blank_tab()
  tab.add_touch_screen()
  tab.resize(360, 740)
  tab.visit("/")
  for button in ["New weld", "Next: earlier repairs", "No, never"] { tab.click(button) }

  record_flaw(tab, "Slag", 100, 20)
  tab
}

// Scrolls the slider to the middle of the window, and lets the page come to rest.
fn centered(tab: BrowserTab) -> BoundingBox {
  tab.hover(slider)
  tab.scroll_by(slider, 0.0, tab.bounding_box(slider).y - 360.0)
  wait(1s)
  tab.bounding_box(slider)
}

fn mark(tab: BrowserTab) -> Text { tab.texts(css(".zero-slider small")).join("") }

test "a swipe down from the slider only scrolls, and a drag of its handle moves the mark" {
  set_time_limit(120s)
  tab = on_a_phone()
  box = centered(tab)
  tab.finger_down(slider, box.width / 2.0, 12.0)
  tab.finger_move(slider, box.width / 2.0, 262.0)
  tab.finger_up()
  expect tab.bounding_box(slider).y > box.y + 200.0
  expect mark(tab) == "At the top" and tab.value(slider) == "0"
  expect column(tab, 2) == ["100 mm"]

  record_flaw(tab, "Slag", 125, 35)
  tab.click("That's every flaw")
  expect tab.texts(css(".verdict")) == ["Repair"] and tab.texts(css("cite")) == ["Clause 3, Length"]
  expect tab.texts(css(".sections strong")) == ["Grind out 75 to 185 mm"]
  expect tab.count(css(".moved-zero")) == 0

  // The mark follows the finger before it's lifted.
  _ = centered(tab)
  tab.finger_down(slider, 8.0, 12.0)
  tab.finger_move(slider, box.width / 2.0, 12.0)
  expect mark(tab) == "509 mm past the top"
  tab.finger_up()
  expect mark(tab) == "509 mm past the top"
}

fn draw_between(edit rng: random.Rng, low: Int, high: Int) -> F64 {
  F64(low + rng.below(high - low + 1))
}

// Undo and Redo each have a step, so a move of the mark that's put back afterward would show too.
test "no swipe up or down changes the weld, Undo or Redo, from any part of the slider, at any slant" {
  set_time_limit(5m)
  var rng = random.new(each(0..3))
  tab = on_a_phone()
  slide(tab, 509)
  record_flaw(tab, "Porosity", 300, 5)
  slide(tab, 100)
  tab.click("Undo")
  saved = tab.stored(:unsent, "inspection")
  for _ in 0..8 {
    width = centered(tab).width

    // Half of them start on the handle, which is in the middle.
    reach = [8, 135][rng.below(2)]
    (x, y) = (width / 2.0 + draw_between(edit rng, -reach, reach), draw_between(edit rng, 2, 22))
    length = [12, 30, 250][rng.below(3)]
    to_x = (x + draw_between(edit rng, -length, length)).clamp(0.0, width)
    tab.finger_down(slider, x, y)
    tab.finger_move(slider, to_x, y + F64([length, -length][rng.below(2)]))
    tab.finger_up()
    expect tab.stored(:unsent, "inspection") == saved and tab.value(slider) == "509"
  }

  tab.click("Redo")
  expect mark(tab) == "100 mm past the top"
  for _ in 0..2 { tab.click("Undo") }

  expect mark(tab) == "509 mm past the top" and tab.count(css(".dial .flaw")) == 1
}

test "the mark stays put for a swipe that wobbles, two fingers, or a finger that stops a scroll" {
  set_time_limit(120s)
  tab = on_a_phone()
  _ = centered(tab)
  match each("wobble", "two fingers", "stop") {
    "wobble" => {
      tab.finger_down(slider, 100.0, 12.0)
      tab.finger_move(slider, 120.0, 14.0)
      tab.finger_move(slider, 160.0, 262.0)
    }
    "two fingers" => {
      tab.finger_down(slider, 100.0, 12.0)
      tab.finger_down(slider, 200.0, 12.0, finger: 2)
      tab.finger_move(slider, 100.0, 112.0)
      tab.finger_move(slider, 200.0, 112.0, finger: 2)
      tab.finger_up(finger: 2)
    }
    else => {
      tab.scroll_by(slider, 0.0, 40.0)
      tab.finger_down(slider, 100.0, 12.0)
    }
  }

  tab.finger_up()
  expect mark(tab) == "At the top" and tab.value(slider) == "0"
}

test "after a swipe, a tap, the mouse and the keys still move the mark, and one Undo takes it back" {
  set_time_limit(120s)
  tab = on_a_phone()
  middle = centered(tab).width / 2.0
  tab.finger_down(slider, 50.0, 12.0)
  tab.finger_move(slider, 50.0, 112.0)
  tab.finger_up()
  wait(1s)
  match each("tap", "mouse", "keys") {
    "tap" => tab.tap(slider)
    "mouse" => {
      tab.point_at(slider, 8.0, 12.0)
      tab.pointer_down()
      tab.point_at(slider, middle, 80.0)
      tab.pointer_up()
    }
    else => {
      for _ in 0..5 { tab.press_in(slider, "pageup") }

      tab.press("left")
    }
  }

  expect mark(tab) == "509 mm past the top" and tab.value(slider) == "509"
  tab.click("Undo")
  expect mark(tab) == "At the top" and tab.count(css(".dial .flaw")) == 1
}
