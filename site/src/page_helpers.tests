import test_tabs { BrowserTab, open_tab }

// A new weld on the default pipe, which is 1018 mm round, at the question about earlier repairs.
pub fn at_repairs() -> BrowserTab {
  tab = open_tab("/")
  tab.click("New weld")
  tab.click("Next: earlier repairs")
  tab
}

pub fn at_flaws() -> BrowserTab {
  tab = at_repairs()
  tab.click("No, never")
  tab
}

pub fn place(tab: BrowserTab, start: Int, length: Int) {
  tab.type("Where does it start?", "{start}")
  tab.type("How long is it?", "{length}")
}

pub fn record_flaw(tab: BrowserTab, kind: Str, start: Int, length: Int) {
  tab.click(kind)
  place(tab, start, length)
  tab.click("Record flaw")
}

pub fn set_limit(tab: BrowserTab, label: Str, text: Str) {
  tab.type(label, text)
  tab.press("enter")
}
