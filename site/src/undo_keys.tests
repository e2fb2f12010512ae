// A browser keeps one list of typing for the whole page, which the simulated one doesn't. So each
// test here has a step that needs Chromium.
import random
import test_tabs { BrowserTab, css, open_tab }
import ./page_helpers { record_flaw, set_limit }

with test_tabs

// A new weld at its first flaw, begun after Flaws allowed was set to 20.
fn with_20_allowed() -> BrowserTab {
  tab = open_tab("/")
  set_limit(tab, "Flaws allowed", "20")
  for button in ["New weld", "Next: earlier repairs", "No, never"] { tab.click(button) }

  tab
}

fn expect_repair(tab: BrowserTab) {
  expect tab.texts(css(".verdict")) == ["Repair"]
  expect tab.texts(css("cite")) == ["Clause 4, Worst stretch"]
  expect tab.texts(css(".sections strong")) == ["Grind out 75 to 150 mm"]
  expect tab.texts(css(".gauge p"))[0] == "25 mm of 20 allowed"
}

test "the keys for undo and redo change nothing at the verdict" {
  set_time_limit(120s)
  tab = with_20_allowed()
  record_flaw(tab, "Porosity", 100, 25)
  tab.click("That's every flaw")
  tab.press(each("ctrl+z", "ctrl+y", "ctrl+shift+z"))
  tab.click("Print report")
  tab.set_printing(true)
  expect_repair(tab)
  tab.reload()
  expect_repair(tab)
}

test "Ctrl+Z stays in its field, however often it's pressed" {
  tab = with_20_allowed()
  tab.type("Where does it start?", "100")
  for _ in 0..6 { tab.press("ctrl+z") }

  expect tab.is_focused("Where does it start?") and tab.value("Flaws allowed") == "20"
  expect tab.value("Where does it start?") == ""
  for _ in 0..6 { tab.press("ctrl+y") }

  expect tab.value("Where does it start?") == "100"
}

const fields: List<Text> = [
  "Where does it start?",
  "How long is it?",
  "Gap",
  "Flaws allowed",
  "Slag: longest",
  "Undercut: deepest",
]

// Presses one of the keys, which may change nothing but the text under the cursor, if there is one.
fn press_any(tab: BrowserTab, focused: Str, edit rng: random.Rng) {
  others = fields.filter(field => field != focused)
  (before, saved) = (others.map(field => tab.value(field)), tab.stored(:unsent, "inspection"))
  tab.press(["ctrl+z", "ctrl+z", "ctrl+y", "ctrl+shift+z"][rng.below(4)])
  expect others.map(field => tab.value(field)) == before
  expect tab.is_focused(focused) and tab.stored(:unsent, "inspection") == saved
}

test "wherever the focus is, the keys for undo and redo touch only the field with the cursor" {
  set_time_limit(5m)
  var rng = random.new(each(0..3))
  tab = with_20_allowed()
  record_flaw(tab, "Porosity", 100, 25)
  for _ in 0..6 {
    typed_in = fields[rng.below(fields.size)]
    tab.type(typed_in, "{30 + rng.below(70)}")
    for _ in 0..rng.below(3) { press_any(tab, typed_in, edit rng) }

    focused: Text = match rng.below(4) {
      0 => "Examples"
      1 => "Grind out"
      else => fields[rng.below(fields.size)]
    }

    tab.focus(focused)
    for _ in 0..4 { press_any(tab, focused, edit rng) }
  }

  // A dialog keeps its keys from the page behind it, but not from the browser.
  tab.click("New weld")
  cancel = css("dialog button", text: "Cancel")
  tab.focus(cancel)
  for _ in 0..4 { press_any(tab, cancel, edit rng) }
}
