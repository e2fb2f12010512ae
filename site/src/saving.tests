// What the page keeps in the browser, and what it makes of other tabs, of earlier releases, and of
// a save that it can't read.
import json
import test_tabs { BrowserTab, TabStorageArea, css, open_blank_tab, open_tab }
import ./helpers { joint_with }
import ./page_helpers { at_flaws, column, place, record_flaw, save_of }
import ./ring { Mm }
import ./standard { Standard }

with test_tabs

// The page, opened on what an earlier release saved, which is in the usual area.
fn inheriting(save: Str) -> BrowserTab {
  tab = open_blank_tab()
  tab.store(:local, "inspection", save)
  tab.visit("/")
  tab
}

test "two tabs share the weld, and neither can undo the other's work" {
  first = at_flaws()
  second = open_tab("/")
  place(first, 300, 5)
  record_flaw(second, "Slag", 10, 5)
  expect first.is_visible("The weld was changed in another tab, so your entry was cleared.")
  expect first.value("Where does it start?") == "" and first.is_disabled("Undo")
  record_flaw(first, "Crack", 500, 5)
  expect second.texts(css(".dial .flaw text")) == ["1", "2"]
}

test "a save that can't be read is reported" {
  tab = inheriting("\{\"joint\": 7}")
  expect tab.has_text(css(".alert"), "couldn't be read") and tab.is_visible("How deep is flaw 4?")
}

const unreadable_on_opening = "What was saved in this browser couldn't be read, so this is an example, under the sample standard."

const unreadable_while_open =
  "The saved copy couldn't be read. This tab still shows the weld that it had."

test "a weld that stays on show, when another tab saves something unreadable, isn't called an example" {
  tab = at_flaws()
  record_flaw(tab, "Crack", 500, 5)
  tab.click("That's every flaw")
  tab.store(:unsent, "inspection", "\{\"joint\": 7}")
  expect tab.texts(css(".verdict")) == ["Repair"]
  expect tab.texts(css(".sections strong")) == ["Grind out 475 to 530 mm"]
  expect tab.texts(css(".alert")) == [unreadable_while_open]
}

type Origin = first_visit | recorded | reloaded | inherited | after_unreadable

// A tab at its verdict. Unless it's a first visit, it shows a weld with one crack.
fn showing(origin: Origin) -> BrowserTab {
  earlier_save = save_of(joint_with([(:crack, 500, 5)]), standard: Standard { margin: 7 })
  tab = match origin {
    :inherited => inheriting(earlier_save)
    :after_unreadable => inheriting("7")
    else => open_tab("/")
  }

  if origin is :first_visit | :inherited { return tab }
  for button in ["New weld", "Flaws"] { tab.click(button) }

  record_flaw(tab, "Crack", 500, 5)
  tab.click("Verdict")
  if origin is :reloaded { tab.reload() }
  tab
}

test "an unreadable save leaves an open tab its weld, wherever that came from, and it says so" {
  set_time_limit(120s)
  origin = Origin.all[each(0..Origin.all.size)]
  tab = showing(origin)
  before = tab.texts(css("main > section"))
  expect tab.count(css(".alert")) == 0

  // An earlier release saves in the usual area, which only counts until this one has saved.
  is_by_earlier_release = origin is :first_visit | :inherited and each(false, true)
  tab.store(if is_by_earlier_release { :local } else { :unsent }, "inspection", "7")
  expect tab.texts(css("main > section")) == before
  expect tab.texts(css(".alert")) == [unreadable_while_open]
  if each(true, false) {
    tab.reload()
    expect tab.is_visible("How deep is flaw 4?")
      and tab.texts(css(".alert")) == [unreadable_on_opening]
  } else {
    // The next change saves this tab's weld again.
    for button in ["Flaws", "Verdict"] { tab.click(button) }

    expect tab.count(css(".alert")) == 0
    tab.reload()
    expect tab.texts(css("main > section")) == before
  }
}

type Held = nothing | weld | garbage

fn hold(tab: BrowserTab, area: TabStorageArea, held: Held, start: Mm) {
  if held is :nothing { return }
  text: Text = if held is :weld { save_of(joint_with([(:crack, start, 5)])) } else { "7" }
  tab.store(area, "inspection", text)
}

// This release's weld has a flaw at 100, an earlier release's at 200, and the example's is at 1004.
test "the page opens on this release's save if there is one, even if it can't be read" {
  (own, earlier) = (Held.all[each(0..3)], Held.all[each(0..3)])
  tab = open_tab("/")
  hold(tab, :unsent, own, 100)
  hold(tab, :local, earlier, 200)
  tab.reload()
  (first_flaw, is_stand_in) = match (own, earlier) {
    (:weld, _) => ("100 mm", false)
    (:nothing, :weld) => ("200 mm", false)
    (:nothing, :nothing) => ("1004 mm", false)
    else => ("1004 mm", true)
  }

  expect column(tab, 2)[0] == first_flaw
  expect tab.texts(css(".alert")) == if is_stand_in { [unreadable_on_opening] } else { [] }

  // An earlier release's tab is followed only while this release has saved nothing.
  hold(tab, :local, :weld, 300)
  expect column(tab, 2)[0] == if own is :nothing { "300 mm" } else { first_flaw }
  expect tab.count(css(".alert")) == Int(own is :garbage)
}

// A test can't kill the browser, so this looks in the one area that Stet puts back after a crash.
test "a flaw that's just been recorded is kept where a killed browser can't lose it" {
  tab = at_flaws()
  record_flaw(tab, "Crack", 10, 5)
  kept = tab.stored(:unsent, "inspection").map(text => json.decode<Inspection>(text))
  expect kept.map(it => it.joint.flaws.size) == 1
}

test "a weld from an earlier release is carried on, and never comes back over later work" {
  joint = joint_with([(:crack, 10, 5), (:slag, 500, 5)])
  tab = inheriting(save_of(joint, standard: Standard { margin: 7 }))
  tab.click("Remove flaw 2")
  tab.reload()
  expect tab.texts(css(".dial .flaw text")) == ["1"] and tab.value("Margin") == "7"
  tab.store(:unsent, "inspection", "\{\"joint\": 7}")
  tab.reload()
  expect tab.has_text(css(".alert"), "couldn't be read") and tab.is_visible("How deep is flaw 4?")
}

// An earlier release saves in the usual area, and this one in the other.
test "a typed depth isn't handed to a flaw that another tab has changed, whichever release that is" {
  tab = inheriting(save_of(joint_with([(:undercut, 100, 20)])))
  tab.type("Depth", "0.5")
  tab.store(if each(true, false) { :unsent } else { :local }, "inspection", save_of(joint_with([
    (:fusion, 600, 25),
  ])))
  expect tab.has_text(css(".why"), "The lack of fusion") and tab.value("Depth") == ""
  expect tab.is_visible("The weld was changed in another tab, so your entry was cleared.")
}

test "an earlier release's tab disturbs nothing once this one has saved" {
  tab = at_flaws()
  place(tab, 300, 5)
  tab.store(:local, "inspection", save_of(joint_with([(:fusion, 600, 25)])))
  expect tab.value("Where does it start?") == "300" and not tab.is_disabled("Undo")
}

test "the interview goes on when the browser can't save" {
  tab = at_flaws()
  tab.set_storage_full(true)
  record_flaw(tab, "Crack", 10, 5)
  tab.click("That's every flaw")
  expect tab.texts(css(".verdict")) == ["Repair"]
}
