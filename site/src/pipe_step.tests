import test_tabs { BrowserTab, css, open_tab, role }
import ./page_helpers { at_flaws, record_flaw, slide }

with test_tabs

test "a new weld begins with its pipe, and has no verdict yet" {
  tab = open_tab("/")
  tab.click("New weld")
  expect tab.count(css(".dial .flaw")) == 0 and tab.count(css(".dial .headline")) == 0
  tab.type("Weld number (optional)", " W-17 ")
  tab.type("Outside diameter", "610")
  expect tab.is_visible("The tape should read 1916 mm")
  tab.click("Next: earlier repairs")
  expect tab.texts(css(".dial .name")) == ["W-17"]
  expect tab.texts(css(".dial .girth")) == ["1916 mm round"]
}

test "the drawing has a weld number as it was typed, with its spaces and its ß" {
  tab = open_tab("/")
  tab.click("Pipe")
  tab.type("Weld number (optional)", "Schweißnaht Nr. 1234")
  tab.click("Verdict")
  expect tab.texts(css(".dial .name")) == ["Schweißnaht Nr. 1234"]
}

// The letters take one, two and three bytes each.
test "a weld number is the same wherever it's shown, in any script and at any length" {
  name = each("W", "Ш", "溶").repeat(each(1, 9, 18)) + "-7"
  tab = open_tab("/")
  tab.click("New weld")
  tab.type("Weld number (optional)", name)
  tab.click("Verdict")
  tab.reload()
  expect tab.texts(css(".dial .name")) == [name]
  expect tab.texts(css(".facts"))[0].starts_with("{name}. ")
  tab.click("Pipe")
  expect tab.value("Weld number (optional)") == name
}

test "a pipe that's typed is recorded on leaving by a tab" {
  tab = open_tab("/")
  tab.click(role(:tab, "Pipe"))
  tab.type("Wall thickness", "20")
  tab.click(role(:tab, "Verdict"))
  expect tab.is_visible("Up to 2.0 mm, it stays")
}

test "a pipe that can't be used keeps the question open until it's mended or discarded" {
  tab = open_tab("/")
  tab.click(role(:tab, "Pipe"))
  tab.type("Outside diameter", "12")
  tab.click(role(:tab, "Verdict"))
  expect tab.is_visible("Enter 20 to 3000 mm, with one decimal at most.")
  expect tab.is_focused("Outside diameter")
  tab.type("Outside diameter", "219.1")
  tab.click("Next: earlier repairs")
  expect tab.is_visible(
    "Flaw 1 wouldn't fit on that pipe. Discard these changes, and then change or remove it."
  )
  tab.click("Discard changes")
  expect tab.value("Outside diameter") == "323.9"
}

// Neither a flaw's Change button nor the list of repairs can be reached while a size is refused.
test "the advice about a size that's refused works, if it's followed in order" {
  (kind, advice, way_there, question) = each(
    (
      "flaw",
      "Flaw 1 wouldn't fit on that pipe. Discard these changes, and then change or remove it.",
      "Change flaw 1",
      "What should flaw 1 be?",
    ),
    (
      "repair",
      "An earlier repair wouldn't fit on that pipe. Discard these changes, and then remove it.",
      "Earlier repairs",
      "Has this weld been repaired before?",
    ),
  )

  tab = open_tab("/")
  if kind == "repair" {
    for number in [1, 5] { tab.click("Remove flaw {number}") }
  }

  tab.click("Pipe")
  tab.click("6 inch")
  tab.click(way_there)
  expect tab.is_visible("Which joint is this?") and tab.texts(role(:alert)) == [advice]
  tab.click("Discard changes")
  tab.click(way_there)
  expect tab.is_visible(question)
}

// The pores are 6 mm apart, so they act as 34 mm, which is too long. The mark is slid between them.
test "correcting the diameter gives the same verdict, wherever the zero mark has been slid" {
  tab = at_flaws()
  record_flaw(tab, "Porosity", 100, 14)
  record_flaw(tab, "Porosity", 120, 14)
  slide(tab, each(0, 116))
  tab.click(role(:tab, "Pipe"))
  tab.type("Outside diameter", each("330", "273"))
  tab.click(role(:tab, "Verdict"))
  expect tab.texts(css("#question")) == ["Repair"]
  expect tab.texts(css(".sections strong")) == ["Grind out 75 to 159 mm"]
}

test "positions from two zero marks hold the diameter, even after a reload, but not the wall" {
  tab = at_flaws()
  record_flaw(tab, "Porosity", 100, 14)
  slide(tab, 116)
  record_flaw(tab, "Porosity", 4, 14)
  tab.reload()
  tab.click(role(:tab, "Pipe"))
  tab.type("Outside diameter", "330")
  tab.click(role(:tab, "Verdict"))
  expect tab.has_text(role(:alert), "were read from different zero marks")
  tab.click("Discard changes")
  tab.type("Wall thickness", "12.7")
  tab.click(role(:tab, "Verdict"))
  expect tab.texts(css(".sections strong")) == ["Grind out 977 to 43 mm, across zero"]
}

test "a common size fills in both measurements" {
  tab = open_tab("/")
  tab.click("New weld")
  tab.click("8 inch")
  expect tab.value("Outside diameter") == "219.1" and tab.value("Wall thickness") == "8.2"
  expect tab.texts(css(".sizes [aria-pressed=true]")) == ["8\u{2033}"]
}

// From 14 inches up, the nominal size is the outside diameter. Smaller pipe is a little over it.
test "the common sizes are those of standard-weight pipe" {
  in_inches = [
    (4.5, 0.237), (6.625, 0.28), (8.625, 0.322), (12.75, 0.375), (16.0, 0.375), (24.0, 0.375),
    (36.0, 0.375),
  ]
  expect common_sizes.size == in_inches.size
  for index, (nominal, pipe) in common_sizes {
    (diameter, wall) = in_inches[index]
    expect F64(nominal) == diameter.floor()

    // The two largest are listed to the whole millimeter.
    rounding = if nominal >= 24 { 0.5 } else { 0.05 }
    expect (F64(pipe.diameter.units) / 10.0 - diameter * 25.4).abs() <= rounding + 1e-9
    expect (F64(pipe.wall.units) / 10.0 - wall * 25.4).abs() <= 0.05
  }
}

const number_field = "Weld number (optional)"
const too_long = "A weld number can have up to 40 characters."

fn with_pasted(name: Str) -> BrowserTab {
  tab = open_tab("/")
  tab.click("New weld")
  tab.paste(number_field, name)
  tab
}

test "a long weld number is whole in the verdict, on a phone, after a reload and in print" {
  set_time_limit(120s)
  name: Text = each("KP1234.567-ML-W-0123-R1", "W".repeat(40))
  tab = with_pasted(name)
  tab.resize(360, 740)
  tab.click("Verdict")
  tab.reload()
  for is_printing in [false, true] {
    tab.set_printing(is_printing)
    expect tab.texts(css(".facts"))[0].starts_with("{name}. ")
    expect not tab.overflows_horizontally(css("html, .interview, .facts"))

    // The drawing is 600 across, and the band for the worst stretch starts 143 from its center.
    (dial, label) = (tab.bounding_box(css(".dial")), tab.bounding_box(css(".dial .name")))
    (x, y) = (dial.x + dial.width / 2.0, dial.y + dial.height / 2.0)
    (across, up) = (max(x - label.x, label.x + label.width - x), y - label.y)
    expect (across * across + up * up).sqrt() < dial.width * 143.0 / 600.0
  }
}

test "a weld number of 41 characters is refused, and stays in its field" {
  tab = with_pasted("W".repeat(41))
  tab.click("Next: earlier repairs")
  expect tab.texts(role(:alert)) == [too_long] and tab.is_focused(number_field)
  expect tab.value(number_field) == "W".repeat(41)
}

test "a weld number and a diameter that are both wrong are told of one at a time, and discarded" {
  tab = with_pasted("W".repeat(41))
  tab.type("Outside diameter", "12")
  tab.click("Next: earlier repairs")
  expect tab.texts(role(:alert)) == [too_long] and tab.is_focused(number_field)
  tab.type(number_field, "W-17")
  tab.click("Next: earlier repairs")
  expect tab.texts(role(:alert)) == ["Enter 20 to 3000 mm, with one decimal at most."]
  expect tab.is_focused("Outside diameter")
  for button in ["Discard changes", "Verdict"] { tab.click(button) }

  expect tab.texts(css(".facts")) == ["Diameter 323.9 mm, wall 9.5 mm. No earlier repairs."]
}

// The last letter takes two of the units that a browser counts in. The spaces aren't counted.
test "any weld number is reported whole or refused, whichever way its question is left" {
  set_time_limit(120s)
  length = each(21, 40, 41, 300)
  name = each("W", "溶", "𠮷").repeat(length - 2) + "R1"
  tab = with_pasted(" {name} ")
  if each(true, false) { tab.press("enter") }
  tab.click("Verdict")
  if length <= 40 {
    expect tab.texts(css(".facts"))[0].starts_with("{name}. ")
  } else {
    expect tab.texts(role(:alert)) == [too_long] and tab.value(number_field) == " {name} "
  }
}

test "no field lets the browser cut short what's typed" {
  tab = open_tab("/")
  for stage in ["Pipe", "Earlier repairs", "Flaws", "Verdict"] {
    tab.click(stage)
    expect tab.count(css(".interview input")) > 0 and tab.count(css("[maxlength]")) == 0
  }
}
