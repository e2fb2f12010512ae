// A browser keeps one list of typing for the whole page, which the simulated one doesn't. So each
// test here has a step that needs Chromium.
import test_tabs { BrowserTab, css, open_tab }
import ./page_helpers { record_flaw, set_limit }

with test_tabs

// A new weld at its first flaw, begun after Flaws allowed was set to 20.
fn with_20_allowed() -> BrowserTab {
  tab = open_tab("/")
  set_limit(tab, "Flaws allowed", "20")
  for button in ["New weld", "Next: earlier repairs", "No, never"] { tab.click(button) }

  tab
}

fn expect_repair(tab: BrowserTab) {
  expect tab.texts(css(".verdict")) == ["Repair"]
  expect tab.texts(css("cite")) == ["Clause 4, Worst stretch"]
  expect tab.texts(css(".sections strong")) == ["Grind out 75 to 150 mm"]
  expect tab.texts(css(".gauge p"))[0] == "25 mm of 20 allowed"
}

test "the keys for undo and redo change nothing at the verdict" {
  set_time_limit(120s)
  tab = with_20_allowed()
  record_flaw(tab, "Porosity", 100, 25)
  tab.click("That's every flaw")
  tab.press(each("ctrl+z", "ctrl+y", "ctrl+shift+z"))
  tab.click("Print report")
  tab.set_printing(true)
  expect_repair(tab)
  tab.reload()
  expect_repair(tab)
}

test "Ctrl+Z stays in its field, however often it's pressed" {
  tab = with_20_allowed()
  tab.type("Where does it start?", "100")
  for _ in 0..6 { tab.press("ctrl+z") }

  expect tab.is_focused("Where does it start?") and tab.value("Flaws allowed") == "20"
  expect tab.value("Where does it start?") == ""
  for _ in 0..6 { tab.press("ctrl+y") }

  expect tab.value("Where does it start?") == "100"
}
