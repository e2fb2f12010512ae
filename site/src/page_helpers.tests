// The steps and readings that the tests of the page share.
import json
import test_tabs { BrowserTab, css, open_tab }
import ./inspection { Inspection }
import ./joint { Joint }
import ./standard { Standard }

// A new weld on the default pipe, which is 1018 mm round, at the question about earlier repairs.
pub fn at_repairs() -> BrowserTab {
  tab = open_tab("/")
  tab.click("New weld")
  tab.click("Next: earlier repairs")
  tab
}

pub fn at_flaws() -> BrowserTab {
  tab = at_repairs()
  tab.click("No, never")
  tab
}

// The text that's saved for a weld at its verdict.
pub fn save_of(joint: Joint, standard: Standard = Standard {}) -> Text {
  json.encode(Inspection { joint, standard, stage: :verdict })
}

// A test can only write to this area once the page is open, so the page is opened twice.
pub fn opened_on(save: Str) -> BrowserTab {
  tab = open_tab("/")
  tab.store(:unsent, "inspection", save)
  tab.reload()
  tab
}

pub fn place(tab: BrowserTab, start: Int, length: Int) {
  tab.type("Where does it start?", "{start}")
  tab.type("How long is it?", "{length}")
}

pub fn record_flaw(tab: BrowserTab, kind: Str, start: Int, length: Int) {
  tab.click(kind)
  place(tab, start, length)
  tab.click("Record flaw")
}

pub fn record_repair(tab: BrowserTab, start: Int, length: Int) {
  tab.click("Earlier repairs")
  place(tab, start, length)
  tab.click("Record repair")
}

// The page has to be asking for the depth of that flaw.
pub fn answer(tab: BrowserTab, flaw: Int, depth: Str) {
  expect tab.texts(css("#question")) == ["How deep is flaw {flaw}?"]
  tab.type("Depth", depth)
  tab.click("Record depth")
}

// Puts the zero mark that many millimeters past the top.
pub fn slide(tab: BrowserTab, zero: Int) { tab.type("Move the zero mark", "{zero}") }

pub fn set_limit(tab: BrowserTab, label: Str, text: Str) {
  tab.type(label, text)
  tab.press("enter")
}

// A column of the table of flaws, counting from 1.
pub fn column(tab: BrowserTab, number: Int) -> List<Text> {
  tab.texts(css(".log tbody td:nth-child({number})"))
}

// The verdict, its clause and its sections.
pub fn ruling(tab: BrowserTab) -> Text {
  tab.texts(css(".verdict, cite, .sections strong")).join("; ")
}
