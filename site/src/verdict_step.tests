import random
import test_tabs { BrowserTab, css, open_tab }
import ./page_helpers { answer, at_flaws, at_repairs, record_flaw, record_repair, slide }

with test_tabs

// In the first example, flaws 1 and 2 act as 36 mm, which makes a section of 86 mm, and 90 mm was
// repaired earlier. Flaw 4 would add 82 mm, for 258 mm of the 254 that's allowed.
test "a depth question says what each answer leads to" {
  tab = open_tab("/")
  expect tab.is_visible("How deep is flaw 4?")
  expect tab.texts(css(".stakes dt")) == ["Up to 0.9 mm, it stays", "Any deeper, it goes"]
  expect tab.texts(css(".stakes dd")) == ["Repair 86 mm", "Cut out"]
}

test "a depth at its limit leaves the first example with one section to repair" {
  tab = open_tab("/")
  answer(tab, 4, "0.9")
  expect tab.texts(css(".verdict")) == ["Repair"] and tab.is_focused(css(".verdict"))
  expect tab.texts(css("cite")) == ["Clause 3, Length"]
  expect tab.texts(css(".sections strong")) == ["Grind out 979 to 47 mm, across zero"]
  expect tab.texts(css(".sections small")) == ["86 mm long, and removes flaws 1 and 2"]
  expect tab.texts(css(".gauge p")) == ["46 mm of 50 allowed", "176 mm of 254 allowed"]
  tab.reload()
  expect tab.texts(css(".verdict")) == ["Repair"]
}

test "a depth a tenth past its limit, or no reading at all, has the first example cut out" {
  tab = open_tab("/")
  if each(true, false) {
    tab.type("Depth", "1")
    tab.press("enter")
  } else {
    tab.click("Can't measure it: assume the worst")
  }

  expect tab.texts(css(".verdict")) == ["Cut out"]
  expect tab.texts(css("cite")) == ["Clause 8, Cutting out"]
  expect tab.texts(css(".over p")) == ["258 mm of 254 allowed"]
  expect tab.texts(css(".sections strong")) == ["445 to 527 mm", "979 to 47 mm, across zero"]
  expect tab.count(css(".dial .cut-line")) == 1
}

test "a depth that's blank or more than the wall is refused" {
  tab = open_tab("/")
  answer(tab, 4, each("", "9.6"))
  expect tab.is_visible("Enter a depth from 0 to 9.5 mm, with one decimal at most.")
  expect tab.is_visible("How deep is flaw 4?")
}

test "the printed report has the joint, the verdict and the standard, and no controls" {
  tab = open_tab("/")
  tab.click("Can't measure it: assume the worst")
  expect tab.is_visible("Print report")
  tab.set_printing(true)
  expect tab.is_visible(
    "Example 1. Diameter 323.9 mm, wall 9.5 mm. Repaired earlier: 640 to 730 mm."
  )
  expect tab.is_visible(css(".verdict")) and tab.is_visible("The sample standard")
  expect not tab.is_visible("Print report") and not tab.is_visible("New weld")
}

test "the typed depth is drawn to scale in the wall, which runs from 14 to 86" {
  tab = open_tab("/")
  expect tab.count(css(".notch")) == 0
  tab.type("Depth", "9.5")
  expect tab.attribute(css(".notch"), "d") == "M213 14L225 86L237 14Z"
}

// From the chalk mark that the flaws were measured from, these readings would miss flaw 2.
test "the report says that its readings are from a zero mark that has been moved" {
  tab = open_tab("/")
  answer(tab, 4, "0.9")
  slide(tab, 40)
  tab.set_printing(true)
  expect tab.texts(css(".sections strong")) == ["Grind out 939 to 7 mm, across zero"]
  expect tab.is_visible(
    "These readings are from a zero mark 40 mm clockwise of the one that was last measured from."
  )
}

fn first_number(tab: BrowserTab, selector: Str) -> Int? {
  text = try tab.texts(css(selector)).first()
  text.words().list().filter_map(word => word.to_int()).first()
}

// The inspector's own mark may be anywhere on the drawing, and the report is all that the crew has.
test "a crew that follows the report from the inspector's mark finds the flaw, after any slides" {
  var rng = random.new(each(0..3))
  (chalk, start) = (rng.below(1018), rng.below(1018))
  tab = at_flaws()
  slide(tab, chalk)
  record_flaw(tab, "Crack", start, 2)
  tab.click("That's every flaw")
  for zero in [rng.below(1018), 0, rng.below(1018), chalk] {
    slide(tab, zero)
    tab.reload()
    moved = first_number(tab, ".interview .moved-zero")
    section = first_number(tab, ".sections strong") else panic("a crack is ground out")
    expect ((moved else 0) + section + 25) % 1018 == start
    expect (moved is none) == (zero == chalk)
  }
}

const approval = "Repairing the same place again may need approval."

// A new weld, at its verdict. Each repair and each crack is a start and a length.
fn with_cracks(earlier: [(Int, Int)], cracks: [(Int, Int)]) -> BrowserTab {
  tab = at_repairs()
  for (start, length) in earlier { record_repair(tab, start, length) }

  tab.click("Flaws")
  for (start, length) in cracks { record_flaw(tab, "Crack", start, length) }

  tab.click("Verdict")
  tab
}

test "a repair inside three earlier ones says so, on screen and on paper, and counts once" {
  tab = with_cracks([(100, 60), (90, 70), (95, 70)], [(120, 10)])
  tab.set_printing(each(false, true))
  expect tab.texts(css(".verdict")) == ["Repair"]
  expect tab.texts(css("cite")) == ["Clause 2, Forbidden kinds"]
  expect tab.texts(css(".sections strong")) == ["Grind out 95 to 155 mm"]
  expect tab.texts(css(".gauge p"))[1] == "75 mm of 254 allowed"
  expect tab.is_visible("60 mm of it has been repaired before") and tab.is_visible(approval)
}

// The section runs from 15 to 75. The mark is slid into the shared metal, and into the rest.
test "a section's length repaired before is the metal that they share, wherever the zero mark is" {
  (earlier, shared, total) = each(
    ((1000, 48), 15, 93),
    ((1000, 33), 0, 93),
    ((1000, 34), 1, 93),
    ((74, 10), 1, 69),
    ((75, 10), 0, 70),
    ((20, 5), 5, 60),
  )

  tab = with_cracks([earlier], [(40, 10)])
  expect tab.texts(css(".sections strong")) == ["Grind out 15 to 75 mm"]
  for zero in [0, 22, 50] {
    slide(tab, zero)
    expect tab.texts(css(".repaired-before"))
      == if shared == 0 { [] } else { ["{shared} mm of it has been repaired before"] }
    expect tab.is_visible(approval) == (shared > 0)
    expect tab.texts(css(".gauge p"))[1] == "{total} mm of 254 allowed"
  }
}

test "each section has its own length repaired before, and approval is spoken of once" {
  tab = with_cracks([(300, 10), (320, 10), (690, 20)], [(100, 2), (300, 2), (700, 2)])
  expect tab.texts(css(".sections li:nth-child(1) .repaired-before")) == []
  expect tab.texts(css(".repaired-before"))
    == ["17 mm of it has been repaired before", "20 mm of it has been repaired before"]
  expect tab.texts(css(".approval")) == [approval]
}

const three_cracks: List<(Int, Int)> = [(100, 40), (500, 40), (1000, 40)]

test "a cut-out lists the sections that would need repair, on screen and on paper" {
  (tab, is_printing) = (with_cracks([], three_cracks), each(false, true))
  tab.set_printing(is_printing)
  expect tab.texts(css(".verdict")) == ["Cut out"]
  expect tab.texts(css(".gauge p"))[1] == "270 mm of 254 allowed"
  expect tab.texts(css(".interview h3")) == ["Would need repair"]
  expect tab.texts(css(".sections b")) == ["A", "B", "C"]
  expect tab.texts(css(".sections strong"))
    == ["75 to 165 mm", "475 to 565 mm", "975 to 47 mm, across zero"]
  expect tab.texts(css(".sections small"))
    == List.filled_by(3, index => "90 mm long, and would remove flaw {index + 1}")
  expect tab.is_visible("975 to 47 mm, across zero") and tab.count(css(".repaired-before")) == 0

  // Only the name of clause 4's setting has those words, and that isn't printed.
  orders = tab.screen().lower_ascii().lines().filter(line => line.contains("grind out"))
  expect orders.all(line => not is_printing and line.starts_with("4. worst stretch"))
}

test "a cut-out's section says what was repaired before, and nothing of approval" {
  tab = with_cracks([(550, 50)], three_cracks)
  tab.set_printing(each(false, true))
  expect tab.texts(css(".gauge p"))[1] == "305 mm of 254 allowed"
  expect tab.texts(css(".sections li:nth-child(2) .repaired-before"))
    == ["15 mm of it has been repaired before"]
  expect tab.count(css(".repaired-before")) == 1 and not tab.is_visible(approval)
}

test "a cut-out with no sections doesn't speak of any, even in the drawing's key" {
  tab = with_cracks([(100, 300)], [])
  expect tab.texts(css(".verdict")) == ["Cut out"] and tab.count(css(".sections")) == 0
  expect not tab.is_visible("Would need repair")
  expect not tab.texts(css("main > section:not(#standard)")).any(it => it.contains("Grind out"))
}

test "a cut-out names every flaw that a section would remove, however many there are" {
  tab = with_cracks([], List.filled_by(7, index => (100 + 40 * index, 5)))
  expect tab.texts(css(".sections small"))
    == ["295 mm long, and would remove flaws 1, 2, 3, 4, 5, 6 and 7"]
}

fn letter_drawn_at(tab: BrowserTab, index: Int) -> Int? {
  style = try tab.attribute(css(".strip b:nth-of-type({index + 1})"), "style")
  percent = try (try style.cut('%').0.cut(':').1).trim().to_float()
  (percent * 10.18).round().to_int()
}

test "a cut-out has the letter and the span of each section that's drawn, from any zero mark" {
  tab = with_cracks([], three_cracks)
  (zero, starts) = each((0, [75, 475, 975]), (120, [355, 855, 973]), (600, [375, 493, 893]))
  slide(tab, zero)
  letters = tab.texts(css(".sections b"))
  expect letters == tab.texts(css(".dial .letter")) and letters == tab.texts(css(".strip b"))
  for index, start in starts {
    expect letter_drawn_at(tab, index) == start
    expect tab.texts(css(".sections strong"))[index]
      .starts_with("{start} to {(start + 90) % 1018} mm")
  }
}

test "a cut-out's section can be the whole ring" {
  tab = with_cracks([(1000, 48)], [(0, 1018)])
  expect tab.texts(css(".sections strong")) == ["all the way round"]
  expect tab.texts(css(".sections small")) == ["1018 mm long, and would remove flaw 1"]
  expect tab.is_visible("48 mm of it has been repaired before")
}

// The ring is 67 mm round, and a quarter of the wall is 0.7 mm.
test "a pipe that's smaller than the stretch has its whole allowance, and its own share" {
  tab = open_tab("/")
  tab.click("New weld")
  tab.type("Outside diameter", "21.3")
  tab.type("Wall thickness", "2.8")
  tab.click("Flaws")
  record_flaw(tab, "Slag", 0, 50)
  tab.click("Verdict")
  answer(tab, 1, "0.7")
  expect tab.texts(css(".verdict")) == ["Accept"] and tab.is_visible("Flaws in the worst 67 mm")
  expect tab.texts(css(".gauge p")) == ["50 mm of 50 allowed", "0 mm of 16 allowed"]
  tab.click("Measure flaw 1 again")
  answer(tab, 1, "0.8")
  expect tab.texts(css(".verdict")) == ["Cut out"]
  expect tab.texts(css(".reason")) == ["The repairs would cover 67 mm. This ring is allowed 16 mm."]
}
