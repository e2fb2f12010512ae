// The page opens on the first example, which asks for the depth of flaw 4, an undercut of 32 mm.
import test_tabs { BrowserTab, css, open_tab }
import ./page_helpers { answer, at_flaws, record_flaw, set_limit, slide }

with test_tabs

const not_recorded = "This one isn't recorded yet. Record it or discard it first."

fn with_typed_depth() -> BrowserTab {
  tab = open_tab("/")
  tab.type("Depth", "1.2")
  tab
}

// Flaw 3's depth is asked for. Flaw 1 acts with it, and flaw 2's depth is on record.
fn with_neighbors() -> BrowserTab {
  tab = at_flaws()
  record_flaw(tab, "Porosity", 100, 5)
  record_flaw(tab, "Undercut", 600, 20)
  record_flaw(tab, "Undercut", 110, 10)
  tab.click("That's every flaw")
  answer(tab, 2, "0.1")
  tab.type("Depth", "1.2")
  tab
}

test "a typed depth holds its question open, whichever way is taken out of it" {
  tab = with_neighbors()
  tab.click(
    each(
      "Pipe",
      "Earlier repairs",
      "Flaws",
      "Change flaw 3",
      "Measure flaw 2 again",
      "Remove flaw 1",
    )
  )
  expect tab.is_visible(not_recorded) and tab.is_focused(css("h2", text: "How deep is flaw 3?"))
  expect tab.value("Depth") == "1.2" and tab.count(css(".dial .flaw")) == 3
  tab.click("Record depth")
  expect tab.texts(css(".reason")) == ["Flaw 3 (undercut) is 1.2 mm deep, and its limit is 0.9 mm."]
}

test "a depth that's discarded lets the question be left" {
  tab = with_typed_depth()
  tab.click("Flaws")
  if each(true, false) { tab.click("Discard") } else { tab.type("Depth", "") }
  expect not tab.is_visible(not_recorded)
  tab.click("Flaws")
  expect tab.is_visible("What kind is flaw 6?")
  tab.click("Verdict")
  expect tab.value("Depth") == ""
}

test "a limit that would end the question, or put another first, waits for the typed depth" {
  (label, text, in_force) =
    each(("Undercut: any depth up to", "32", "15"), ("Porosity: any depth up to", "5", "30"))
  tab = with_typed_depth()
  set_limit(tab, label, text)
  expect tab.is_visible(not_recorded) and tab.is_visible("How deep is flaw 4?")
  expect tab.value("Depth") == "1.2" and tab.value(label) == in_force
}

test "after Tab, a limit that waits for a typed depth leaves the focus on the question" {
  tab = with_typed_depth()
  tab.type("Porosity: any depth up to", "5")
  tab.press("tab")
  expect tab.is_visible(not_recorded) and tab.is_focused(css("#question"))
  tab.press("2")
  expect tab.value("Depth") == "1.2" and tab.is_visible("The sample standard")
}

test "restoring the sample waits for a typed depth, if it would put another question first" {
  tab = open_tab("/")
  set_limit(tab, "Porosity: any depth up to", "5")
  tab.type("Depth", "1.2")
  tab.click("Restore the sample")
  expect tab.is_visible(not_recorded) and tab.is_visible("How deep is flaw 3?")
  expect tab.value("Depth") == "1.2" and tab.is_visible("Your edited standard")
}

test "changes that leave the question standing are made, and keep the typed depth" {
  tab = with_typed_depth()
  set_limit(tab, "Undercut: deepest", "20")
  tab.click("Remove flaw 5")
  slide(tab, 300)
  expect tab.is_visible("Up to 1.9 mm, it stays") and tab.is_visible("300 mm past the top")
  expect tab.value("Depth") == "1.2" and tab.count(css(".dial .flaw")) == 4
}

test "a typed depth, or a complaint about one, goes with its flaw and isn't handed to the next" {
  tab = open_tab("/")
  set_limit(tab, "Slag: any depth up to", "11")
  answer(tab, 4, each("", "9.6"))
  expect tab.count(css(".field-error")) == 1
  tab.click("Remove flaw 4")
  expect tab.is_visible("How deep is flaw 5?") and tab.value("Depth") == ""
  expect tab.count(css(".field-error")) == 0
}

test "Undo and Redo clear a typed depth, though the same flaw is asked about" {
  tab = open_tab("/")
  tab.click("Remove flaw 5")
  for button in ["Undo", "Redo"] {
    tab.type("Depth", "1.2")
    tab.click(button)
    tab.click(css("dialog button", text: "Discard"))
    expect tab.is_visible("How deep is flaw 4?") and tab.value("Depth") == ""
  }
}

test "opening the example afresh clears a typed depth" {
  tab = with_typed_depth()
  tab.click("Examples")
  tab.click("One depth decides it")
  expect tab.is_visible("How deep is flaw 4?") and tab.value("Depth") == ""
}

test "a change in another tab clears a typed depth, and says so" {
  first = with_typed_depth()
  open_tab("/").click(each("Remove flaw 5", "Remove flaw 4", "Flaws"))
  expect first.is_visible("The weld was changed in another tab, so your entry was cleared.")
  first.click("Flaws")
  expect first.is_visible("What kind is flaw 6?")
}

// With margins of 10 mm, flaws 1 and 2 take 56 mm and flaw 4 would take 52 mm, which is within the
// share. Under the sample standard the outcomes are 86 mm and a cut-out.
test "the question and both of its outcomes follow the edited standard, and come true" {
  tab = open_tab("/")
  set_limit(tab, "Margin", "10")
  set_limit(tab, "Undercut: deepest", "30")
  set_limit(tab, "Undercut: any depth up to", "21")
  expect tab.texts(css(".why")) == [
    "The undercut (470 to 502 mm) is 32 mm long. That's over the 21 mm that passes at any depth, so clause 5 allows it 30% of the 9.5 mm wall.",
  ]
  expect tab.texts(css(".stakes dt")) == ["Up to 2.8 mm, it stays", "Any deeper, it goes"]
  expect tab.texts(css(".stakes dd")) == ["Repair 56 mm", "Repair 108 mm"]
  expect tab.texts(css(".limit-label")) == ["Limit 2.8 mm"]
  (depth, repaired) = each(("2.8", 90 + 56), ("2.9", 90 + 108))
  answer(tab, 4, depth)
  expect tab.texts(css(".gauge p"))[1] == "{repaired} mm of 254 allowed"
}

test "a depth's outcome can be an acceptance, or another question" {
  tab = at_flaws()
  record_flaw(tab, "Undercut", 100, 16)
  record_flaw(tab, "Undercut", 600, 20)
  tab.click("That's every flaw")
  expect tab.texts(css(".stakes dd")) == ["Another depth needed", "Another depth needed"]
  answer(tab, 1, "0")
  expect tab.texts(css(".stakes dd")) == ["Accept", "Repair 70 mm"]
}

// The crack's section runs from 75 to 127, and flaw 2 would stretch it to 149.
test "a flaw that's inside another's section isn't said to stay" {
  tab = at_flaws()
  record_flaw(tab, "Crack", 100, 2)
  record_flaw(tab, "Lack of fusion", 113, 11)
  tab.click("That's every flaw")
  expect tab.texts(css(".stakes dt"))
    == ["Up to 1.4 mm, it goes with a repair", "Any deeper, it needs its own margins"]
  expect tab.texts(css(".stakes dd")) == ["Repair 52 mm", "Repair 74 mm"]
}

// The two undercuts act as one, so if the second is too deep then the first is ground out with it.
test "a flaw isn't said to stay while another depth could still take it" {
  tab = at_flaws()
  record_flaw(tab, "Undercut", 100, 10)
  record_flaw(tab, "Undercut", 115, 10)
  tab.click("That's every flaw")
  promise = tab.texts(css(".stakes dt"))[0]
  answer(tab, 1, "0.5")
  answer(tab, 2, "2")
  expect tab.texts(css(".sections small")) == ["75 mm long, and removes flaws 1 and 2"]
  expect promise == "Up to 0.9 mm, it may stay"
}
