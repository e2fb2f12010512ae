import test_tabs { css, open_tab }
import ./joint { Joint, Pipe }
import ./page_helpers {
  answer, at_flaws, opened_on, place, record_flaw, record_repair, ruling, save_of, slide,
}
import ./ring { Arc }
import ./standard { Kind }

with test_tabs

test "the first visit draws an example" {
  tab = open_tab("/")
  expect tab.texts(css(".dial .headline")) == ["Depth needed"]
  expect tab.texts(css(".dial .flaw text")) == ["1", "2", "3", "4", "5"]
  expect tab.count(css(".dial .group")) == 1 and tab.count(css(".dial .section")) == 1
}

test "the weld in README.md goes from New weld to its verdict as it says" {
  tab = open_tab("/")
  tab.click("New weld")
  tab.type("Weld number (optional)", "W-17")
  expect tab.texts(css(".sizes [aria-pressed=true]")) == ["12\u{2033}"]
  expect tab.is_visible("1018 mm round")
  tab.click("Next: earlier repairs")
  record_repair(tab, 600, 80)
  tab.click("That's all of them")
  for start in [1000, 6] { record_flaw(tab, "Porosity", start, 14) }

  expect tab.is_visible("Flaw 2 is recorded. With flaw 1, it acts as one flaw of 38 mm.")
  record_flaw(tab, "Undercut", 450, 20)
  tab.click("That's every flaw")
  answer(tab, 3, "0.5")
  expect ruling(tab) == "Repair; Clause 3, Length; Grind out 975 to 45 mm, across zero"
  expect tab.has_text(css(".reason"), "its limit is 30 mm")
  expect tab.texts(css(".gauge p"))[1] == "168 mm of 254 allowed" and tab.is_visible("Print report")
}

test "moving the zero mark changes the readings, but not the verdict or the drawing" {
  tab = open_tab("/")
  answer(tab, 4, "0.5")
  drawn = tab.attribute(css(".dial .worst"), "d")
  slide(tab, 480)
  expect tab.is_visible("480 mm past the top")
  expect tab.texts(css(".verdict")) == ["Repair"] and tab.texts(css("cite")) == ["Clause 3, Length"]
  expect tab.texts(css(".sections strong")) == ["Grind out 499 to 585 mm"]
  expect tab.texts(css(".gauge p")) == ["46 mm of 50 allowed", "176 mm of 254 allowed"]
  expect tab.attribute(css(".dial .worst"), "d") == drawn
}

test "the zero mark can't move under a position that's been typed" {
  tab = at_flaws()
  expect not tab.is_disabled("Move the zero mark")
  place(tab, 100, 5)
  expect tab.is_disabled("Move the zero mark")
}

test "Undo takes back a whole slide, and then a removal, and Redo repeats them" {
  tab = open_tab("/")
  expect tab.is_disabled("Undo")
  tab.click("Remove flaw 5")
  slide(tab, 100)
  slide(tab, 200)
  tab.click("Undo")
  expect tab.is_visible("At the top") and tab.count(css(".dial .flaw")) == 4
  tab.click("Undo")
  expect tab.count(css(".dial .flaw")) == 5 and tab.is_disabled("Undo")
  tab.click("Redo")
  tab.click("Redo")
  expect tab.is_visible("200 mm past the top") and tab.count(css(".dial .flaw")) == 4
}

test "slides on each side of another change are undone separately" {
  tab = open_tab("/")
  slide(tab, 100)
  tab.click("Remove flaw 5")
  slide(tab, 200)
  tab.click("Undo")
  expect tab.is_visible("100 mm past the top") and tab.count(css(".dial .flaw")) == 4
}

test "a position that was typed from one zero mark doesn't outlast Undo's return to another" {
  tab = at_flaws()
  slide(tab, 100)
  place(tab, 300, 5)
  tab.click("Undo")
  tab.click(css("dialog button", text: "Discard"))
  expect tab.is_visible("At the top") and tab.value("Where does it start?") == ""
}

test "a flaw that's open to be changed is read afresh when the zero mark moves" {
  tab = open_tab("/")
  tab.click("Change flaw 4")
  place(tab, 471, 32)
  place(tab, 470, 32)
  slide(tab, 100)
  expect tab.value("Where does it start?") == "370"
}

test "every question fits a phone" {
  tab = open_tab("/")
  tab.resize(360, 740)
  for stage in ["Pipe", "Earlier repairs", "Flaws", "Verdict"] {
    tab.click(stage)
    expect not tab.overflows_horizontally(css("html"))
      and not tab.overflows_horizontally(css("[role=tablist]"))
  }
}

test "nothing that's pressed at random breaks the page" {
  set_time_limit(5m)
  tab = open_tab("/")
  tab.click(each("Pipe", "Earlier repairs", "Flaws", "Verdict"))
  tab.run_random_steps(40)
}

// The widest pipe, with sixty long flaws that chain all the way round it.
fn largest_inspection() -> Text {
  var joint = Joint().with_pipe(Pipe { diameter: 3000.0, wall: 30.0 })
  for index in 0..60 {
    joint.add_flaw(Kind.all[index % 6], Arc { start: index * 157, length: 150 })
  }

  save_of(joint)
}

test "the largest weld is judged and drawn" {
  tab = opened_on(largest_inspection())
  slide(tab, 5000)
  expect tab.texts(css(".verdict")) == ["Cut out"] and tab.count(css(".dial .flaw")) == 60
  expect tab.texts(css(".gauge p")) == ["293 mm of 50 allowed", "9425 mm of 2356 allowed"]
}

// Each section is 100 mm long, and an earlier repair takes the last 30 mm of it.
fn most_sections() -> Text {
  var joint = Joint().with_pipe(Pipe { diameter: 3000.0, wall: 30.0 })
  for index in 0..60 {
    joint.add_flaw(:crack, Arc { start: index * 157 + 25, length: 50 })
    joint.add_earlier_repair(Arc { start: index * 157 + 70, length: 40 })
  }

  save_of(joint)
}

test "a cut-out lists all of the most sections that a weld can have" {
  tab = opened_on(most_sections())
  expect tab.texts(css(".sections strong"))
    == List.filled_by(60, index => "{index * 157} to {index * 157 + 100} mm")
  expect tab.texts(css(".sections b")) == tab.texts(css(".dial .letter"))
  expect tab.texts(css(".repaired-before"))
    == List<Text>.filled(60, "30 mm of it has been repaired before")
}
