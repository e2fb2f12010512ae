import random
import test_tabs { BrowserTab, css, open_tab }
import ./page_helpers { answer, at_flaws, record_flaw, set_limit }

with test_tabs

fn answered() -> BrowserTab {
  tab = open_tab("/")
  answer(tab, 4, "0.5")
  tab
}

// Flaws 1 and 2 are 6 mm apart and act as 36 mm, the worst stretch holds 46 mm, and 176 mm is
// repaired.
test "each limit changes the verdict as its clause says" {
  (label, text, deciding) = each(
    ("Lack of fusion: longest", "0", "2. Forbidden kinds"),
    ("Lack of fusion: longest", "36", "5. Depth"),
    ("Gap", "5", "5. Depth"),
    ("Gap", "6", "3. Length"),
    ("Flaws allowed", "45", "8. Cutting out"),
    ("Stretch", "1018", "8. Cutting out"),
    ("Margin", "64", "3. Length"),
    ("Margin", "65", "8. Cutting out"),
    ("Share of the ring", "17", "8. Cutting out"),
    ("Undercut: deepest", "5", "8. Cutting out"),
    ("Slag: any depth up to", "11", "5. Depth"),
  )

  tab = answered()
  set_limit(tab, label, text)
  expect tab.texts(css(".deciding h3")) == [deciding]
}

test "an edited standard is quoted, outlasts a new weld and a reload, and can be restored" {
  tab = answered()
  set_limit(tab, "Share of the ring", "10")
  expect tab.texts(css(".outcome b")) == ["Cut out"]
    and tab.has_text(css("blockquote"), "more than 10% of")
  tab.click("New weld")
  tab.reload()
  expect tab.is_visible("Your edited standard") and tab.value("Share of the ring") == "10"
  tab.click("Restore the sample")
  expect tab.is_visible("The sample standard") and tab.value("Share of the ring") == "25"
}

test "a limit that's out of range is refused, and the field goes back to the one in force" {
  tab = answered()
  tab.type("Share of the ring", each("101", "", "2.5"))
  tab.press(each("tab", "enter"))
  expect tab.is_visible("“Share of the ring” has to be a whole number from 0 to 100.")
  expect tab.value("Share of the ring") == "25" and tab.is_visible("The sample standard")
}

test "each limit shows in its own field and its own clause" {
  tab = open_tab("/")
  limits = [
    ("Gap", "7"), ("Stretch", "280"), ("Flaws allowed", "44"), ("Margin", "31"),
    ("Share of the ring", "18"),
  ]
  for (label, text) in limits { set_limit(tab, label, text) }

  tab.reload()
  for (label, text) in limits { expect tab.value(label) == text }

  clauses = tab.texts(css(".clauses p"))
  expect clauses[0].contains("no more than 7 mm apart") and clauses[1].ends_with(": crack.")
  expect clauses[3].starts_with("No 280 mm of weld may hold more than 44 mm of flaws.")
  expect clauses[6].contains("with 31 mm more") and clauses[7].contains("more than 18% of the ring")
}

// The ring is 1018 mm round, and has 88 mm of flaws. The repairs are 90 + 36 + 2 * 38 mm.
test "the gauges, the graph and the question about repairs follow the edited standard" {
  tab = answered()
  for (label, text) in [
    ("Flaws allowed", "88"), ("Stretch", "2000"), ("Margin", "38"), ("Share of the ring", "20"),
  ] {
    set_limit(tab, label, text)
  }

  expect tab.texts(css(".gauge small"))
    == ["Flaws in the worst 1018 mm", "Repairs, with earlier ones"]
  expect tab.texts(css(".gauge p")) == ["88 mm of 88 allowed", "202 mm of 203 allowed"]
  expect tab.count(css(".gauge.over")) == 0
  expect tab.attribute(css(".graph .limit"), "d") == "M0 -88H1018"
  expect tab.texts(css(".graph span"))
    == ["Flaws in the 1018 mm around each point. The dashed line is the limit, 88 mm."]
  tab.click("Earlier repairs")
  expect tab.has_text(css(".why"), "toward the 203 mm that may be repaired")
}

test "a depth limit can be edited for as long as any length would need it" {
  tab = open_tab("/")
  expect not tab.is_visible("Porosity: deepest") and tab.is_visible("Depth never matters")
  set_limit(tab, "Porosity: any depth up to", "29")
  expect tab.is_visible("Porosity: deepest") and not tab.is_visible("Depth never matters")
}

// The text that's printed in one cell of the limits for each kind, whether or not it's in a field.
fn printed_limit(tab: BrowserTab, row: Int, column: Int) -> Text {
  cell = "#standard tbody tr:nth-child({row}) td:nth-child({column})"
  shown = tab.texts(css(cell)).join("")
  if tab.is_visible(css("{cell} input")) {
    "{tab.value(css("{cell} input"))} {shown}"
  } else {
    shown
  }
}

// The browser may take the focus from a field that isn't printed, which enters what's in it.
test "with the cursor still in a limit, the report prints the one that its verdict used" {
  tab = answered()
  tab.type("Lack of fusion: longest", "30")
  tab.set_printing(true)
  expect tab.has_text(css(".reason"), "its limit is {printed_limit(tab, 2, 2)}.")
}

test "every kind's limits are printed as they're in force, whatever is in their fields" {
  set_time_limit(120s)
  tab = answered()
  set_limit(tab, "Crack: longest", "8")
  set_limit(tab, "Porosity: longest", "31")
  in_force = [[8, 0, 10], [25, 10, 15], [35, 12, 20], [50, 25, 25], [31, 30, 25], [50, 15, 10]]
  for row, kind in Kind.all {
    for column, setting in [Setting.longest(kind), :any_depth_up_to(kind), :deepest(kind)] {
      // This is out of range, so it can never come into force.
      tab.type(setting.label(), "2001")
      tab.set_printing(true)
      expect printed_limit(tab, row + 1, column + 2) == "{in_force[row][column]} {setting.unit}"
      tab.set_printing(false)
    }
  }
}

const every_flaw_text = "No 300 mm of weld may hold more than 50 mm of flaws. Every flaw that reaches into such a stretch is rejected."

const only_needed_text = "No 300 mm of weld may hold more than 50 mm of flaws. Only what's needed to bring every stretch within that is ground out. If more than 12 flaws reach into overloaded stretches, they're all rejected."

fn shows(tab: BrowserTab, choice: GrindOut) -> Bool {
  tab.value("Grind out") == choice.name
    and tab.is_visible(if choice is :every_flaw { every_flaw_text } else { only_needed_text })
}

test "what to grind out is saved, undone, restored and printed, and clause 4 follows it" {
  tab = open_tab("/")
  expect shows(tab, :every_flaw)
  expect tab.texts(css(".clauses li:nth-child(4) option")) == ["Every flaw", "Only what's needed"]
  tab.type("Grind out", "Only what's needed")
  expect shows(tab, :only_needed) and tab.is_visible("Your edited standard")
  tab.click("Undo")
  expect shows(tab, :every_flaw) and tab.is_visible("The sample standard")
  for button in ["Redo", "New weld"] { tab.click(button) }

  set_limit(tab, "Margin", "20")
  tab.reload()
  expect shows(tab, :only_needed)
  tab.set_printing(true)
  expect tab.is_visible(only_needed_text)
  tab.set_printing(false)
  tab.click("Restore the sample")
  expect shows(tab, :every_flaw)
}

// Types wherever the cursor is, as someone does who's copying from a code book.
fn type_on(tab: BrowserTab, keys: Str) {
  for key in keys.words() { tab.press(key) }
}

fn limits_of(tab: BrowserTab, kind: Kind) -> List<Text> {
  [Setting.longest(kind), :any_depth_up_to(kind), :deepest(kind)]
    .filter(setting => tab.is_visible(setting.label()))
    .map(setting => tab.value(setting.label()))
}

test "Tab goes to a limit that has just appeared, and past those that have just gone" {
  set_time_limit(120s)
  tab = at_flaws()
  record_flaw(tab, "Undercut", 100, 25)
  tab.click("That's every flaw")
  answer(tab, 1, "0.5")
  match each(Kind.porosity, :crack, :fusion) {
    :porosity => {
      tab.type("Porosity: any depth up to", "15")
      type_on(tab, "tab 2 0 tab")
      expect limits_of(tab, :porosity) == ["30", "15", "20"]
      expect limits_of(tab, :undercut) == ["50", "15", "10"]
    }
    :crack => {
      tab.type("Crack: longest", "4")
      type_on(tab, "tab 2 tab 5 tab")
      expect limits_of(tab, :crack) == ["4", "2", "5"]
      expect limits_of(tab, :fusion) == ["25", "10", "15"]
    }
    else => {
      tab.type("Lack of fusion: longest", "0")
      type_on(tab, "tab 4 0 tab")
      expect limits_of(tab, :fusion) == ["0"]
      expect limits_of(tab, :penetration) == ["40", "12", "20"]
    }
  }

  expect tab.texts(css(".verdict")) == ["Accept"]
}

// The table's fields in reading order. A kind has no field for a limit that couldn't matter.
fn fields_under(standard: Standard) -> List<Setting> {
  Kind.all.flat_map(kind => {
    limits = standard.limits(kind)
    count = if limits.longest == 0 {
      1
    } else if limits.any_depth_up_to >= limits.longest {
      2
    } else {
      3
    }

    [Setting.longest(kind), :any_depth_up_to(kind), :deepest(kind)][..count].map(it => it)
  })
}

// 2001 is out of every limit's range, and the others make fields come and go.
test "Tab and Shift+Tab go by the table as it then stands, and each number replaces the one there" {
  set_time_limit(5m)
  var rng = random.new(each(0..4)), standard = Standard {}, cursor = 0
  tab = at_flaws()
  tab.press_in("Lack of fusion: longest", "shift+tab")
  for _ in 0..25 {
    if rng.below(4) > 0 {
      (setting, number) = (fields_under(standard)[cursor], [0, 5, 30, 60, 2001][rng.below(5)])
      for digit in "{number}".chars { tab.press("{digit}") }

      if number <= setting.most { setting.set_in(edit standard, number) }
    }

    shown = fields_under(standard)
    is_back = cursor == shown.size - 1 or (cursor > 0 and rng.below(4) == 0)
    tab.press(if is_back { "shift+tab" } else { "tab" })
    cursor += if is_back { -1 } else { 1 }
    expect tab.is_focused(shown[cursor].label())
    expect tab.count(css("#standard tbody input")) == shown.size
    expect shown.map(it => tab.value(it.label())) == shown.map(it => "{it.value_in(standard)}")
  }
}

test "Tab doesn't put back a limit that another tab changed while the cursor was in it" {
  tab = open_tab("/")
  if each(true, false) { set_limit(tab, "Slag: longest", "40") } else { tab.focus("Slag: longest") }
  set_limit(open_tab("/"), "Slag: longest", "45")
  tab.press("tab")
  expect tab.value("Slag: longest") == "45" and tab.is_focused("Slag: any depth up to")
}

test "a limit that's entered by Tab is one step for Undo, and one that's refused is told of once" {
  tab = open_tab("/")
  tab.type("Slag: longest", "40")
  type_on(tab, "tab x tab")
  expect tab.screen().split_text("has to be a whole number").size == 2
  tab.click("Undo")
  expect tab.is_visible("The sample standard") and tab.is_disabled("Undo")
}
