import test_tabs { css, open_tab, role }
import ./page_helpers { at_flaws, at_repairs, place }

with test_tabs

test "an example is replaced without asking, even once it's been answered" {
  tab = open_tab("/")
  tab.click("Can't measure it: assume the worst")
  tab.click("Examples")
  tab.click("Flawed, but sound enough")
  expect tab.texts(css(".verdict")) == ["Accept"]
  expect tab.texts(css("cite")) == ["Clause 6, Acceptance"]

  // Two of its flaws overlap by 8 mm: 16 + 18 - 8 + 20.
  expect tab.texts(css(".gauge p")) == ["46 mm of 50 allowed", "0 mm of 172 allowed"]
}

test "the inspector's own weld is only replaced after asking" {
  tab = open_tab("/")
  tab.click(role(:tab, "Pipe"))
  tab.type("Weld number (optional)", "Mine")
  tab.click(role(:tab, "Verdict"))
  tab.click("New weld")
  tab.click("Cancel")
  expect tab.count(css(".dial .flaw")) == 5
  tab.click("New weld")
  tab.click("Replace")
  expect tab.count(css(".dial .flaw")) == 0
}

test "an earlier repair is work enough to ask about, on a new weld or on an example" {
  tab = if each(true, false) { at_repairs() } else { open_tab("/") }
  tab.click(role(:tab, "Earlier repairs"))
  place(tab, 100, 30)
  tab.click("Record repair")
  tab.click("New weld")
  tab.click("Cancel")
  expect tab.is_visible("100 to 130 mm")
}

test "a sound weld that has been named and accepted is only replaced after asking" {
  tab = open_tab("/")
  tab.click("New weld")
  tab.type("Weld number (optional)", "W-17")
  tab.click(role(:tab, "Verdict"))
  tab.click("New weld")
  expect tab.is_visible("Replace this weld?")
}

test "a reload asks before it drops a crack that's been typed and not recorded" {
  tab = at_flaws()
  tab.click("Crack")
  place(tab, 100, 5)
  tab.reload()
  expect tab.browser_messages() == ["Leave site?"]
}
