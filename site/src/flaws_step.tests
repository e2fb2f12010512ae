import test_tabs { BrowserTab, css, open_tab }
import ./page_helpers { answer, at_flaws, column, place, record_flaw, set_limit, slide }

with test_tabs

test "a weld with no flaws is accepted" {
  tab = at_flaws()
  tab.click("There are no flaws")
  expect tab.texts(css(".verdict")) == ["Accept"] and tab.is_visible("No flaws were recorded.")
}

test "two flaws that would each pass are rejected as one, across the zero mark" {
  tab = at_flaws()
  record_flaw(tab, "Porosity", 1000, 14)
  expect tab.is_visible("Flaw 1 is recorded.") and tab.is_visible("So far: accept")
  record_flaw(tab, "Porosity", 6, 7)
  expect tab.is_visible("Flaw 2 is recorded. With flaw 1, it acts as one flaw of 31 mm.")
  tab.click("That's every flaw")
  expect tab.texts(css(".sections strong")) == ["Grind out 975 to 38 mm, across zero"]
}

test "the receipt doesn't go on saying that flaws act as one once the gap has parted them" {
  tab = at_flaws()
  record_flaw(tab, "Porosity", 100, 14)
  record_flaw(tab, "Porosity", 120, 14)
  set_limit(tab, "Gap", "5")
  expect tab.texts(css(".receipt")) == ["Flaw 2 is recorded."]
}

// It has to be the one that recording the flaw afresh would give.
test "a receipt that's still on show is true, whatever has changed since" {
  tab = at_flaws()
  set_limit(tab, "Gap", "12")
  for start in [100, 140, 124] { record_flaw(tab, "Porosity", start, 13) }

  match each("gap", "sample", "slide", "remove", "undo", "other tab") {
    "gap" => set_limit(tab, "Gap", each("0", "3", "11", "2000"))
    "sample" => tab.click("Restore the sample")
    "slide" => slide(tab, 130)
    "remove" => tab.click("Remove flaw 1")
    "undo" => for button in ["Undo", "Redo"] { tab.click(button) }
    else => set_limit(open_tab("/"), "Gap", "0")
  }

  shown = tab.texts(css(".receipt")).join("")
  tab.click("Change flaw 3")
  tab.click("Record flaw")
  expect shown.is_empty() or tab.texts(css(".receipt")) == [shown]
}

test "only the depths that matter are asked for, and a double click answers just one" {
  tab = at_flaws()
  record_flaw(tab, "Undercut", 100, 15)
  record_flaw(tab, "Undercut", 450, 16)
  record_flaw(tab, "Slag", 800, 26)
  tab.click("That's every flaw")
  expect tab.is_visible("How deep is flaw 2?")
  tab.type("Depth", "0.2")
  tab.double_click("Can't measure it: assume the worst")
  expect tab.is_visible("How deep is flaw 3?") and tab.value("Depth") == ""
  answer(tab, 3, "2.4")
  expect tab.texts(css("cite")) == ["Clause 5, Depth"]
  expect tab.texts(css(".reason")) == [
    "Flaw 2 (undercut) couldn't be measured, so it's taken to be deeper than its limit of 0.9 mm.",
  ]
  expect tab.texts(css(".sections strong"))
    == ["Grind out 425 to 491 mm", "Grind out 775 to 851 mm"]
}

test "each missing answer is asked for in turn" {
  tab = at_flaws()
  place(tab, 1018, 0)
  tab.click("Record flaw")
  expect tab.is_visible("Choose the kind of flaw.")
  tab.click("Slag")
  tab.click("Record flaw")
  expect tab.is_visible("Enter whole millimeters, from 0 to 1017.")
  tab.type("Where does it start?", "1017")
  tab.click("Record flaw")
  expect tab.is_visible("Enter whole millimeters, from 1 to 1018.")
    and tab.is_focused("How long is it?")
  expect tab.count(css(".dial .flaw")) == 0
}

test "a flaw that's half entered holds up the verdict" {
  tab = at_flaws()
  tab.click("Crack")
  tab.click("Verdict")
  expect tab.is_visible("This one isn't recorded yet. Record it or discard it first.")
  expect tab.count(css(".verdict")) == 0
  tab.click("Discard")
  expect not tab.is_checked("Crack")
  tab.click("Verdict")
  expect tab.count(css(".verdict")) == 1
}

test "a double click records a flaw once" {
  tab = at_flaws()
  tab.click("Slag")
  place(tab, 10, 5)
  tab.double_click("Record flaw")
  expect tab.count(css(".dial .flaw")) == 1 and tab.count(css(".field-error")) == 0
}

// Gives the same text as the margin, and then as the length of a flaw.
fn with_number(text: Str) -> BrowserTab {
  tab = at_flaws()
  set_limit(tab, "Margin", text)
  tab.click("Slag")
  tab.type("Where does it start?", "100")
  tab.type("How long is it?", text)
  tab.click("Record flaw")
  tab
}

test "a limit and a length both take a whole number with spaces, a leading zero or a plus" {
  tab = with_number(each(" 020 ", "+20"))
  expect tab.value("Margin") == "20" and column(tab, 3) == ["20 mm"]
}

test "a limit and a length both refuse a decimal, an exponent and a unit" {
  tab = with_number(each("20.0", "2e1", "20mm"))
  expect tab.value("Margin") == "25"
  expect tab.is_visible("“Margin” has to be a whole number from 0 to 2000.")
  expect tab.is_visible("Enter whole millimeters, from 1 to 1018.")
  expect tab.is_visible("No flaws have been recorded.")
}
