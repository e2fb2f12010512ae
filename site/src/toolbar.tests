import test_tabs { css, open_tab, role }

with test_tabs

test "an example is replaced without asking, even once it's been answered" {
  tab = open_tab("/")
  tab.click("Can't measure it: assume the worst")
  tab.click("Examples")
  tab.click("Flawed, but sound enough")
  expect tab.texts(css(".verdict")) == ["Accept"]
  expect tab.texts(css("cite")) == ["Clause 6, Acceptance"]

  // Two of its flaws overlap by 8 mm: 16 + 18 - 8 + 20.
  expect tab.texts(css(".gauge p")) == ["46 mm of 50 allowed", "0 mm of 172 allowed"]
}

test "the inspector's own weld is only replaced after asking" {
  tab = open_tab("/")
  tab.click(role(:tab, "Pipe"))
  tab.type("Weld number (optional)", "Mine")
  tab.click(role(:tab, "Verdict"))
  tab.click("New weld")
  tab.click("Cancel")
  expect tab.count(css(".dial .flaw")) == 5
  tab.click("New weld")
  tab.click("Replace")
  expect tab.count(css(".dial .flaw")) == 0
}
