// What the page says, and which sizes it takes, once positions have been typed from more than one
// zero mark. The ring is 1018 mm round.
import test_tabs { BrowserTab, css, role }
import ./page_helpers {
  answer, at_flaws, at_repairs, opened_on, record_flaw, record_repair, ruling, slide,
}

with test_tabs

const mixed_marks = "The zero mark was moved between entries, so check their positions."

fn first_mark(reading: Int) -> Text {
  "The flaws were first measured from the mark that now reads {reading} mm."
}

fn last_mark(moved: Int) -> Text {
  "These readings are from a zero mark {moved} mm clockwise of the one that was last measured from."
}

fn about_marks(tab: BrowserTab) -> List<Text> { tab.texts(css(".moved-zero")) }

test "the report says that two marks were used, though an entry is removed, until none is left" {
  set_time_limit(120s)
  tab = at_flaws()
  record_flaw(tab, "Crack", 100, 10)
  slide(tab, 300)
  if each(true, false) {
    record_flaw(tab, "Porosity", 400, 5)
    tab.click("Remove flaw 2")
  } else {
    record_repair(tab, 400, 5)
    tab.click("Remove repair 400 to 405 mm")
  }

  tab.click("Verdict")
  for is_printing in [true, false] {
    tab.set_printing(is_printing)
    expect tab.texts(css("cite")) == ["Clause 2, Forbidden kinds"]
    expect tab.texts(css(".sections strong")) == ["Grind out 793 to 853 mm"]
    expect about_marks(tab) == [mixed_marks, first_mark(718)]
    tab.reload()
  }

  tab.click("Remove flaw 1")
  expect tab.texts(css(".verdict")) == ["Accept"] and about_marks(tab) == []
  tab.click("Flaws")
  record_flaw(tab, "Crack", 100, 10)
  tab.click("Verdict")
  expect tab.texts(css(".sections strong")) == ["Grind out 75 to 135 mm"] and about_marks(tab) == []
}

test "an acceptance says that two marks were used, and how far the mark has moved since" {
  tab = at_flaws()
  record_flaw(tab, "Slag", 100, 20)
  slide(tab, 300)
  record_flaw(tab, "Slag", 125, 35)
  tab.click("Verdict")
  answer(tab, 2, "1.0")
  expect tab.texts(css(".verdict")) == ["Accept"]
  expect about_marks(tab) == [mixed_marks, first_mark(718)]
  slide(tab, 400)
  expect about_marks(tab) == [mixed_marks, first_mark(618), last_mark(100)]
}

test "a mark that's moved before the first entry, or put back before the next, is one mark" {
  (before, between) = each((300, [300, 300]), (0, [300, 0]))
  tab = at_flaws()
  slide(tab, before)
  record_flaw(tab, "Slag", 100, 20)
  for zero in between { slide(tab, zero) }

  record_flaw(tab, "Slag", 125, 35)
  tab.click("Verdict")
  expect tab.texts(css("cite")) == ["Clause 3, Length"] and about_marks(tab) == []
  expect tab.texts(css(".sections strong")) == ["Grind out 75 to 185 mm"]
}

test "earlier repairs from two marks are told of, with nothing about flaws, until Undo" {
  tab = at_repairs()
  record_repair(tab, 100, 200)
  slide(tab, 300)
  record_repair(tab, 100, 100)
  tab.click("Verdict")
  expect tab.texts(css(".verdict")) == ["Cut out"] and about_marks(tab) == [mixed_marks]
  expect tab.texts(css(".gauge p"))[1] == "300 mm of 254 allowed"
  for button in ["Undo", "Verdict"] { tab.click(button) }

  expect tab.texts(css(".verdict")) == ["Accept"] and not tab.is_visible(mixed_marks)
}

// If the move was forgotten, these are two repairs, and the weld should be cut out.
test "a second mark is told of, though its repair reads the same as one on record" {
  tab = at_repairs()
  record_repair(tab, 400, 200)
  slide(tab, 300)
  record_repair(tab, 100, 200)
  expect tab.texts(css(".earlier-repairs span")) == ["100 to 300 mm"]
  tab.click("Verdict")
  expect tab.texts(css(".verdict")) == ["Accept"] and tab.is_visible(mixed_marks)
  expect tab.texts(css(".gauge p"))[1] == "200 mm of 254 allowed"
  expect about_marks(tab) == [mixed_marks, last_mark(300)]
  expect try_wider_pipe(tab) == [size_refused]
}

const size_refused = "The diameter can't be changed, since the positions on record were read from different zero marks. For another size, start a new weld."

// Tries to go to the verdict on a 16 inch pipe, and returns what the page says against that.
fn try_wider_pipe(tab: BrowserTab) -> List<Text> {
  for button in ["Pipe", "16 inch", "Verdict"] { tab.click(button) }

  tab.texts(role(:alert))
}

// The mark now, the mark last typed from and the tape's start are at 400, 300 and 0.
fn with_three_marks() -> BrowserTab {
  tab = at_flaws()
  record_flaw(tab, "Crack", 100, 10)
  slide(tab, 300)
  record_flaw(tab, "Porosity", 400, 5)
  slide(tab, 400)
  tab.click("Verdict")
  tab
}

// That weld as a release saved it. It's written out so that a change to the format can't hide.
const three_marks_save = `{"joint":{"name":"","pipe":{"diameter":323.9,"wall":9.5},"zero":400,"flaws":[{"number":1,"kind":"crack","arc":{"start":718,"length":10},"depth":"unknown"},{"number":2,"kind":"porosity","arc":{"start":300,"length":5},"depth":"unknown"}],"earlier_repairs":[],"next_number":3,"slid":100,"has_several_zeros":true,"slid_earlier":300},"standard":{"merge_gap":10,"crack":{"longest":0,"any_depth_up_to":0,"deepest":10},"fusion":{"longest":25,"any_depth_up_to":10,"deepest":15},"penetration":{"longest":35,"any_depth_up_to":12,"deepest":20},"slag":{"longest":50,"any_depth_up_to":25,"deepest":25},"porosity":{"longest":30,"any_depth_up_to":30,"deepest":25},"undercut":{"longest":50,"any_depth_up_to":15,"deepest":10},"stretch":300,"stretch_allowance":50,"grind_out":"every_flaw","margin":25,"repair_share":25},"stage":"verdict"}`

test "a saved weld keeps the mark now, the mark last typed from and the tape's start" {
  tab = if each(true, false) { opened_on(three_marks_save) } else { with_three_marks() }
  expect tab.stored(:unsent, "inspection") == three_marks_save
  expect ruling(tab) == "Repair; Clause 2, Forbidden kinds; Grind out 693 to 753 mm"
  expect about_marks(tab) == [mixed_marks, first_mark(618), last_mark(100)]
  expect try_wider_pipe(tab) == [size_refused]
}

test "a record that had mixed marks takes a new size once it's empty, and says nothing of marks" {
  tab = with_three_marks()
  for number in 1..=2 { tab.click("Remove flaw {number}") }

  expect about_marks(tab) == []
  expect try_wider_pipe(tab) == []
  expect tab.texts(css(".verdict")) == ["Accept"] and about_marks(tab) == []
  expect tab.texts(css(".dial .girth")) == ["1277 mm round"]
  expect tab.is_visible("501 mm past the top")
}

test "after a slide, changing a flaw's start mixes the marks, and changing its length doesn't" {
  tab = at_flaws()
  record_flaw(tab, "Crack", 100, 10)
  slide(tab, 300)
  tab.click("Change flaw 1")
  expect tab.value("Where does it start?") == "818"
  tab.type("How long is it?", "20")
  for button in ["Record flaw", "Verdict"] { tab.click(button) }

  expect ruling(tab) == "Repair; Clause 2, Forbidden kinds; Grind out 793 to 863 mm"
  expect about_marks(tab) == [last_mark(300)]
  tab.click("Change flaw 1")
  tab.type("Where does it start?", "820")
  for button in ["Record flaw", "Verdict"] { tab.click(button) }

  expect ruling(tab) == "Repair; Clause 2, Forbidden kinds; Grind out 795 to 865 mm"
  expect about_marks(tab) == [mixed_marks, first_mark(718)]
}
