import test_tabs { BrowserTab, css, open_tab }
import ./helpers { alike, joint_with }
import ./page_helpers { answer, at_flaws, column, opened_on, place, record_flaw, save_of, slide }
import ./standard { Standard }

with test_tabs

test "the log shows each flaw, what it acts as, and its result" {
  tab = open_tab("/")
  expect column(tab, 1) == ["1 Lack of fusion", "2 Slag", "3 Porosity", "4 Undercut", "5 Slag"]
  expect column(tab, 2) == ["1004 mm", "4 mm", "330 mm", "470 mm", "800 mm"]
  expect column(tab, 3) == ["12 mm", "18 mm", "14 mm", "32 mm", "12 mm"]
  expect column(tab, 4) == ["36 mm, with flaw 2", "36 mm, with flaw 1", "14 mm", "32 mm", "12 mm"]
  expect column(tab, 5)
    == ["Not needed", "Not needed", "Not needed", "To be measured", "Not needed"]
  expect column(tab, 6) == [
    "Rejected: clause 3, length",
    "Goes with a repair",
    "Passes",
    "Waits for its depth",
    "Passes",
  ]
}

test "the length that a flaw acts as comes before its neighbors" {
  tab = at_flaws()
  record_flaw(tab, "Slag", 100, 15)
  record_flaw(tab, "Slag", 120, 16)
  expect column(tab, 4) == ["36 mm, with flaw 2", "36 mm, with flaw 1"]
}

// The first is four crowded pores, and the others have the rest of the results and a long chain.
const phone_welds = [
  alike(:porosity, 13, [340, 260, 180, 100]),
  [(:crack, 100, 2), (:porosity, 115, 5), (:fusion, 500, 30), (:undercut, 800, 20)],
  alike(:crack, 2, [100, 110, 120, 130, 140, 150]) + [(:crack, 500, 200), (:slag, 900, 5)],
]

test "every result can be read whole on a phone" {
  joint = joint_with(phone_welds[each(0..3)])
  tab = opened_on(save_of(joint, standard: Standard { grind_out: :only_needed }))
  tab.resize(360, 740)
  expect not tab.overflows_horizontally(css("html"))
  for number in 1..=joint.flaws.size {
    row = ".log tbody tr:nth-child({number})"
    (card, result) = (tab.bounding_box(css(row)), tab.bounding_box(css("{row} .status")))
    expect result.x + result.width <= card.x + card.width
    expect result.y + result.height <= card.y + card.height
    for part in ["td:nth-child(4)", "td:nth-child(6)", ".status"] {
      expect not tab.overflows_horizontally(css("{row} {part}"))
    }
  }
}

test "a log that's sorted by position follows the zero mark, and Remove takes the flaw it names" {
  tab = at_flaws()
  record_flaw(tab, "Porosity", 700, 9)
  record_flaw(tab, "Slag", 80, 20)
  record_flaw(tab, "Crack", 400, 2)
  tab.click("Starts at")
  expect column(tab, 1) == ["2 Slag", "3 Crack", "1 Porosity"]
  slide(tab, 100)
  expect column(tab, 1) == ["3 Crack", "1 Porosity", "2 Slag"]
  expect column(tab, 2) == ["300 mm", "600 mm", "998 mm"]
  tab.click("Remove flaw 3")
  expect column(tab, 1) == ["1 Porosity", "2 Slag"]
}

test "an empty log says so" { expect at_flaws().is_visible("No flaws have been recorded.") }

test "a changed flaw keeps its number, and loses its depth" {
  tab = open_tab("/")
  answer(tab, 4, "0.5")
  tab.click("Change flaw 4")
  expect tab.is_checked("Undercut") and tab.value("Where does it start?") == "470"
  place(tab, 480, 20)
  tab.click("Record flaw")
  expect column(tab, 2)[3] == "480 mm" and column(tab, 5)[3] == "To be measured"
  expect tab.is_visible("What kind is flaw 6?")
}

test "a depth can be measured again" {
  tab = open_tab("/")
  tab.click("Can't measure it: assume the worst")
  expect column(tab, 5)[3] == "Worst assumed" and column(tab, 6)[2] == "Goes with the weld"
  tab.click("Measure flaw 4 again")
  expect tab.is_visible("How deep is flaw 4?")
}

test "removing a flaw parts it from its neighbor, and ends any change to it" {
  tab = open_tab("/")
  tab.click("Change flaw 2")
  place(tab, 5, 19)
  tab.click("Change flaw 3")
  expect tab.is_visible("What should flaw 2 be?")
  tab.click("Remove flaw 2")
  expect tab.is_visible("What kind is flaw 6?") and tab.value("How long is it?") == ""
  expect column(tab, 6) == ["Waits for its depth", "Passes", "Waits for its depth", "Passes"]
}

test "the log holds sixty flaws, and one more is refused" {
  set_time_limit(120s)
  tab = at_flaws()
  for index in 0..61 { record_flaw(tab, "Porosity", index * 16, 1) }

  expect tab.is_visible("A weld can have 60 of these at most.")
  expect column(tab, 2) == List.filled_by(60, index => "{index * 16} mm")
}

// The crack's section runs from 1003 to 37, across zero. Each pore is too far off to act with it.
test "a flaw goes with a repair only if the section takes every millimeter of it" {
  (start, result, removed) = each(
    (27, "Goes with a repair", "flaws 1 and 2"),
    (28, "Passes", "flaw 1"),
    (1003, "Goes with a repair", "flaws 1 and 2"),
    (1002, "Passes", "flaw 1"),
  )

  tab = at_flaws()
  record_flaw(tab, "Crack", 10, 2)
  record_flaw(tab, "Porosity", start, 10)
  tab.click("That's every flaw")
  expect column(tab, 6) == ["Rejected: clause 2, forbidden kinds", result]
  expect tab.texts(css(".sections strong")) == ["Grind out 1003 to 37 mm, across zero"]
  expect tab.texts(css(".sections small")) == ["52 mm long, and removes {removed}"]
}

// The two cracks' sections meet at 127, in the middle of the pore.
test "a flaw that two margins take between them goes with the one section that they make" {
  tab = at_flaws()
  record_flaw(tab, "Crack", 100, 2)
  record_flaw(tab, "Porosity", 120, 14)
  record_flaw(tab, "Crack", 152, 2)
  record_flaw(tab, "Crack", 600, 2)
  tab.click("That's every flaw")
  expect column(tab, 6)[1] == "Goes with a repair"
  expect tab.texts(css(".strip b")) == ["A", "B"]
  expect tab.texts(css(".sections b")) == ["A", "B"]
    and tab.texts(css(".dial .letter")) == ["A", "B"]
  expect tab.texts(css(".sections small"))
    == ["104 mm long, and removes flaws 1, 2 and 3", "52 mm long, and removes flaw 4"]
}

fn with_accepted_undercut() -> BrowserTab {
  tab = at_flaws()
  record_flaw(tab, "Undercut", 100, 20)
  tab.click("That's every flaw")
  answer(tab, 1, "0.5")
  expect tab.texts(css("#question")) == ["Accept"]
  tab
}

test "a flaw that's changed into another is judged on its own depth, and Undo brings back the old" {
  tab = with_accepted_undercut()
  tab.click("Change flaw 1")
  record_flaw(tab, "Lack of fusion", 600, 25)
  receipt = tab.texts(css(".receipt"))
  tab.click("That's every flaw")
  expect tab.texts(css("#question")) == ["How deep is flaw 1?"]
  expect receipt == ["Flaw 1 is recorded. Its depth was cleared, since the flaw has changed."]
  if each(true, false) {
    tab.click("Undo")
    expect column(tab, 1) == ["1 Undercut"] and column(tab, 2) == ["100 mm"]
    expect column(tab, 5) == ["0.5 mm"] and tab.texts(css(".receipt")).join("") == ""
    tab.click("Verdict")
    expect tab.texts(css("#question")) == ["Accept"]
  } else {
    answer(tab, 1, "1.5")
    expect tab.texts(css("#question")) == ["Repair"]
      and tab.texts(css("cite")) == ["Clause 5, Depth"]
    expect tab.texts(css(".sections strong")) == ["Grind out 575 to 650 mm"]
  }
}

// The undercut reads 1008 once the zero mark is at 110.
test "a depth, measured or assumed, is lost exactly when its flaw's kind, start or length changes" {
  set_time_limit(120s)
  tab = with_accepted_undercut()
  depth = each("0.5 mm", "Worst assumed")
  if depth == "Worst assumed" {
    tab.click("Measure flaw 1 again")
    tab.click("Can't measure it: assume the worst")
  }

  (zero, start) = each((0, 100), (110, 1008))
  (kind, further, length, depth_now, question) = each(
    ("Undercut", 1, 20, "To be measured", "How deep is flaw 1?"),
    ("Undercut", 0, 21, "To be measured", "How deep is flaw 1?"),
    ("Lack of fusion", 0, 20, "To be measured", "How deep is flaw 1?"),
    ("Undercut", 0, 15, "Not needed", "Accept"),
    ("Undercut", 0, 20, depth, if depth == "0.5 mm" { "Accept" } else { "Repair" }),
  )

  slide(tab, zero)
  tab.click("Change flaw 1")
  record_flaw(tab, kind, start + further, length)
  expect column(tab, 5) == [depth_now]
  expect tab.has_text(css(".receipt"), "depth was cleared") == (depth_now != depth)
  tab.click("That's every flaw")
  expect tab.texts(css("#question")) == [question]
}

test "a depth is kept when the pipe's size is corrected, and when other flaws change" {
  tab = with_accepted_undercut()
  slide(tab, each(0, 110))
  if each(true, false) {
    tab.click("Pipe")
    tab.type("Outside diameter", "330")
  } else {
    tab.click("Flaws")
    record_flaw(tab, "Porosity", 500, 5)
    tab.click("Change flaw 2")
    record_flaw(tab, "Slag", 600, 6)

    // That flaw had no depth to lose.
    expect tab.texts(css(".receipt")) == ["Flaw 2 is recorded."]
    tab.click("Remove flaw 2")
  }

  tab.click("Verdict")
  expect column(tab, 5) == ["0.5 mm"] and tab.texts(css("#question")) == ["Accept"]
}
