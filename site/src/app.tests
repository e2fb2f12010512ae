import json
import test_tabs { BrowserTab, css, open_blank_tab, open_tab }
import ./helpers { joint_with }
import ./inspection { Inspection }
import ./joint { Joint, Pipe }
import ./page_helpers { answer, at_flaws, opened_on, place, record_flaw, save_of, slide }
import ./ring { Arc, Mm }
import ./standard { Kind, Standard }

with test_tabs

test "the first visit draws an example" {
  tab = open_tab("/")
  expect tab.texts(css(".dial .headline")) == ["Depth needed"]
  expect tab.texts(css(".dial .flaw text")) == ["1", "2", "3", "4", "5"]
  expect tab.count(css(".dial .group")) == 1 and tab.count(css(".dial .section")) == 1
}

test "moving the zero mark changes the readings, but not the verdict or the drawing" {
  tab = open_tab("/")
  answer(tab, 4, "0.5")
  drawn = tab.attribute(css(".dial .worst"), "d")
  slide(tab, 480)
  expect tab.is_visible("480 mm past the top")
  expect tab.texts(css(".verdict")) == ["Repair"] and tab.texts(css("cite")) == ["Clause 3, Length"]
  expect tab.texts(css(".sections strong")) == ["Grind out 499 to 585 mm"]
  expect tab.texts(css(".gauge p")) == ["46 mm of 50 allowed", "176 mm of 254 allowed"]
  expect tab.attribute(css(".dial .worst"), "d") == drawn
}

test "the zero mark can't move under a position that's been typed" {
  tab = at_flaws()
  expect not tab.is_disabled("Move the zero mark")
  place(tab, 100, 5)
  expect tab.is_disabled("Move the zero mark")
}

test "Undo takes back a whole slide, and then a removal, and Redo repeats them" {
  tab = open_tab("/")
  expect tab.is_disabled("Undo")
  tab.click("Remove flaw 5")
  slide(tab, 100)
  slide(tab, 200)
  tab.click("Undo")
  expect tab.is_visible("At the top") and tab.count(css(".dial .flaw")) == 4
  tab.click("Undo")
  expect tab.count(css(".dial .flaw")) == 5 and tab.is_disabled("Undo")
  tab.click("Redo")
  tab.click("Redo")
  expect tab.is_visible("200 mm past the top") and tab.count(css(".dial .flaw")) == 4
}

test "slides on each side of another change are undone separately" {
  tab = open_tab("/")
  slide(tab, 100)
  tab.click("Remove flaw 5")
  slide(tab, 200)
  tab.click("Undo")
  expect tab.is_visible("100 mm past the top") and tab.count(css(".dial .flaw")) == 4
}

test "a position that was typed from one zero mark doesn't outlast Undo's return to another" {
  tab = at_flaws()
  slide(tab, 100)
  place(tab, 300, 5)
  tab.click("Undo")
  tab.click(css("dialog button", text: "Discard"))
  expect tab.is_visible("At the top") and tab.value("Where does it start?") == ""
}

test "a flaw that's open to be changed is read afresh when the zero mark moves" {
  tab = open_tab("/")
  tab.click("Change flaw 4")
  place(tab, 471, 32)
  place(tab, 470, 32)
  slide(tab, 100)
  expect tab.value("Where does it start?") == "370"
}

// The page, opened on what an earlier release saved, which is in the usual area.
fn inheriting(save: Str) -> BrowserTab {
  tab = open_blank_tab()
  tab.store(:local, "inspection", save)
  tab.visit("/")
  tab
}

test "two tabs share the weld, and neither can undo the other's work" {
  first = at_flaws()
  second = open_tab("/")
  place(first, 300, 5)
  record_flaw(second, "Slag", 10, 5)
  expect first.is_visible("The weld was changed in another tab, so your entry was cleared.")
  expect first.value("Where does it start?") == "" and first.is_disabled("Undo")
  record_flaw(first, "Crack", 500, 5)
  expect second.texts(css(".dial .flaw text")) == ["1", "2"]
}

test "a save that can't be read is reported" {
  tab = inheriting("\{\"joint\": 7}")
  expect tab.has_text(css(".alert"), "couldn't be read") and tab.is_visible("How deep is flaw 4?")
}

const unreadable_while_open =
  "The saved copy couldn't be read. This tab still shows the weld that it had."

test "a weld that stays on show, when another tab saves something unreadable, isn't called an example" {
  tab = at_flaws()
  record_flaw(tab, "Crack", 500, 5)
  tab.click("That's every flaw")
  tab.store(:unsent, "inspection", "\{\"joint\": 7}")
  expect tab.texts(css(".verdict")) == ["Repair"]
  expect tab.texts(css(".sections strong")) == ["Grind out 475 to 530 mm"]
  expect tab.texts(css(".alert")) == [unreadable_while_open]
}

type Origin = first_visit | recorded | reloaded | inherited | after_unreadable

// A tab at its verdict. Unless it's a first visit, it shows a weld with one crack.
fn showing(origin: Origin) -> BrowserTab {
  earlier_save = save_of(joint_with([(:crack, 500, 5)]), standard: Standard { margin: 7 })
  tab = match origin {
    :inherited => inheriting(earlier_save)
    :after_unreadable => inheriting("7")
    else => open_tab("/")
  }

  if origin is :first_visit | :inherited { return tab }
  for button in ["New weld", "Flaws"] { tab.click(button) }

  record_flaw(tab, "Crack", 500, 5)
  tab.click("Verdict")
  if origin is :reloaded { tab.reload() }
  tab
}

test "an unreadable save leaves an open tab its weld, wherever that came from, and it says so" {
  set_time_limit(120s)
  origin = Origin.all[each(0..Origin.all.size)]
  tab = showing(origin)
  before = tab.texts(css("main > section"))
  expect tab.count(css(".alert")) == 0

  // An earlier release saves in the usual area, which only counts until this one has saved.
  is_by_earlier_release = origin is :first_visit | :inherited and each(false, true)
  tab.store(if is_by_earlier_release { :local } else { :unsent }, "inspection", "7")
  expect tab.texts(css("main > section")) == before
  expect tab.texts(css(".alert")) == [unreadable_while_open]
  if each(true, false) {
    tab.reload()
    expect tab.is_visible("How deep is flaw 4?")
      and tab.texts(css(".alert")) == [
        "What was saved in this browser couldn't be read, so this is an example, under the sample standard.",
      ]
  } else {
    // The next change saves this tab's weld again.
    for button in ["Flaws", "Verdict"] { tab.click(button) }

    expect tab.count(css(".alert")) == 0
    tab.reload()
    expect tab.texts(css("main > section")) == before
  }
}

// A test can't kill the browser, so this looks in the one area that Stet puts back after a crash.
test "a flaw that's just been recorded is kept where a killed browser can't lose it" {
  tab = at_flaws()
  record_flaw(tab, "Crack", 10, 5)
  kept = tab.stored(:unsent, "inspection").map(text => json.decode<Inspection>(text))
  expect kept.map(it => it.joint.flaws.size) == 1
}

test "a weld from an earlier release is carried on, and never comes back over later work" {
  joint = joint_with([(:crack, 10, 5), (:slag, 500, 5)])
  tab = inheriting(save_of(joint, standard: Standard { margin: 7 }))
  tab.click("Remove flaw 2")
  tab.reload()
  expect tab.texts(css(".dial .flaw text")) == ["1"] and tab.value("Margin") == "7"
  tab.store(:unsent, "inspection", "\{\"joint\": 7}")
  tab.reload()
  expect tab.has_text(css(".alert"), "couldn't be read") and tab.is_visible("How deep is flaw 4?")
}

// An earlier release saves in the usual area, and this one in the other.
test "a typed depth isn't handed to a flaw that another tab has changed, whichever release that is" {
  tab = inheriting(save_of(joint_with([(:undercut, 100, 20)])))
  tab.type("Depth", "0.5")
  tab.store(if each(true, false) { :unsent } else { :local }, "inspection", save_of(joint_with([
    (:fusion, 600, 25),
  ])))
  expect tab.has_text(css(".why"), "The lack of fusion") and tab.value("Depth") == ""
  expect tab.is_visible("The weld was changed in another tab, so your entry was cleared.")
}

test "an earlier release's tab disturbs nothing once this one has saved" {
  tab = at_flaws()
  place(tab, 300, 5)
  tab.store(:local, "inspection", save_of(joint_with([(:fusion, 600, 25)])))
  expect tab.value("Where does it start?") == "300" and not tab.is_disabled("Undo")
}

test "the interview goes on when the browser can't save" {
  tab = at_flaws()
  tab.set_storage_full(true)
  record_flaw(tab, "Crack", 10, 5)
  tab.click("That's every flaw")
  expect tab.texts(css(".verdict")) == ["Repair"]
}

test "every question fits a phone" {
  tab = open_tab("/")
  tab.resize(360, 740)
  for stage in ["Pipe", "Earlier repairs", "Flaws", "Verdict"] {
    tab.click(stage)
    expect not tab.overflows_horizontally(css("html"))
      and not tab.overflows_horizontally(css("[role=tablist]"))
  }
}

test "nothing that's pressed at random breaks the page" {
  set_time_limit(5m)
  tab = open_tab("/")
  tab.click(each("Pipe", "Earlier repairs", "Flaws", "Verdict"))
  tab.run_random_steps(40)
}

// The widest pipe, with sixty long flaws that chain all the way round it.
fn largest_inspection() -> Text {
  var joint = Joint()
  joint.set_pipe(Pipe { diameter: 3000.0, wall: 30.0 })
  for index in 0..60 {
    joint.add_flaw(Kind.all[index % 6], Arc { start: index * 157, length: 150 })
  }

  save_of(joint)
}

test "the largest weld is judged and drawn" {
  tab = opened_on(largest_inspection())
  slide(tab, 5000)
  expect tab.texts(css(".verdict")) == ["Cut out"] and tab.count(css(".dial .flaw")) == 60
  expect tab.texts(css(".gauge p")) == ["293 mm of 50 allowed", "9425 mm of 2356 allowed"]
}

// Each section is 100 mm long, and an earlier repair takes the last 30 mm of it.
fn most_sections() -> Text {
  var joint = Joint()
  joint.set_pipe(Pipe { diameter: 3000.0, wall: 30.0 })
  for index in 0..60 {
    joint.add_flaw(:crack, Arc { start: index * 157 + 25, length: 50 })
    joint.add_earlier_repair(Arc { start: index * 157 + 70, length: 40 })
  }

  save_of(joint)
}

test "a cut-out lists all of the most sections that a weld can have" {
  tab = opened_on(most_sections())
  expect tab.texts(css(".sections strong"))
    == List.filled_by(60, index => "{index * 157} to {index * 157 + 100} mm")
  expect tab.texts(css(".sections b")) == tab.texts(css(".dial .letter"))
  expect tab.texts(css(".repaired-before"))
    == List<Text>.filled(60, "30 mm of it has been repaired before")
}
