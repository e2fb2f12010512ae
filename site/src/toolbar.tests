import test_tabs { BrowserTab, css, open_tab, role }
import ./page_helpers { at_flaws, at_repairs, place, record_flaw, record_repair, set_limit }

with test_tabs

test "an example is replaced without asking, even once it's been answered" {
  tab = open_tab("/")
  tab.click("Can't measure it: assume the worst")
  tab.click("Examples")
  tab.click("Flawed, but sound enough")
  expect tab.texts(css(".verdict")) == ["Accept"]
  expect tab.texts(css("cite")) == ["Clause 6, Acceptance"]

  // Two of its flaws overlap by 8 mm: 16 + 18 - 8 + 20.
  expect tab.texts(css(".gauge p")) == ["46 mm of 50 allowed", "0 mm of 172 allowed"]
}

test "the inspector's own weld is only replaced after asking" {
  tab = open_tab("/")
  tab.click(role(:tab, "Pipe"))
  tab.type("Weld number (optional)", "Mine")
  tab.click(role(:tab, "Verdict"))
  tab.click("New weld")
  tab.click("Cancel")
  expect tab.count(css(".dial .flaw")) == 5
  tab.click("New weld")
  tab.click("Replace")
  expect tab.count(css(".dial .flaw")) == 0
}

test "an earlier repair is work enough to ask about, on a new weld or on an example" {
  tab = if each(true, false) { at_repairs() } else { open_tab("/") }
  record_repair(tab, 100, 30)
  tab.click("New weld")
  tab.click("Cancel")
  expect tab.is_visible("100 to 130 mm")
}

test "a sound weld that has been named and accepted is only replaced after asking" {
  tab = open_tab("/")
  tab.click("New weld")
  tab.type("Weld number (optional)", "W-17")
  tab.click(role(:tab, "Verdict"))
  tab.click("New weld")
  expect tab.is_visible("Replace this weld?")
}

test "a reload asks before it drops a crack that's been typed and not recorded" {
  tab = at_flaws()
  tab.click("Crack")
  place(tab, 100, 5)
  tab.reload()
  expect tab.browser_messages() == ["Leave site?"]
}

type Work = name | diameter | wall | repair | flaw

// Starts from a new weld, and leaves the last step untaken unless `is_recorded`.
fn with_work(work: Work, is_recorded: Bool) -> BrowserTab {
  tab = at_repairs()
  if work is :name | :diameter | :wall { tab.click(role(:tab, "Pipe")) }
  match work {
    :name => tab.type("Weld number (optional)", "W-17")
    :diameter => tab.type("Outside diameter", "610")
    :wall => tab.type("Wall thickness", "12.7")
    :repair => place(tab, 100, 30)
    :flaw => {
      tab.click(role(:tab, "Flaws"))
      tab.click("Crack")
      place(tab, 100, 5)
    }
  }

  if is_recorded { tab.press("enter") }
  tab
}

test "every kind of work, typed or recorded, outlasts a replacement that's declined" {
  tab = with_work(Work.all[each(0..Work.all.size)], each(true, false))
  before = tab.screen()
  if each(true, false) {
    tab.click("New weld")
  } else {
    tab.click("Examples")
    tab.click("A crowded stretch")
  }

  tab.click("Cancel")
  expect tab.screen() == before
}

test "a reload asks first exactly when it would lose some work" {
  is_recorded = each(true, false)
  tab = with_work(Work.all[each(0..Work.all.size)], is_recorded)
  tab.reload()
  expect tab.browser_messages().size == Int(not is_recorded)
}

test "a reload asks before it drops a typed depth, or a change that couldn't be saved" {
  tab = open_tab("/")
  if each(true, false) {
    tab.type("Depth", "1.2")
  } else {
    tab.set_storage_full(true)
    tab.click("Remove flaw 5")
  }

  tab.reload()
  expect tab.browser_messages() == ["Leave site?"]
}

test "a new weld with nothing in it is replaced without asking" {
  tab = at_flaws()
  tab.click("New weld")
  expect tab.is_visible("Which joint is this?")
}

test "the link to the standard stays on the page, so it asks nothing and keeps what's typed" {
  tab = with_work(:flaw, false)
  tab.click("Standard")
  expect tab.browser_messages() == [] and tab.value("How long is it?") == "5"
  expect tab.address().ends_with("#standard")
}

const discard_question = "Discard what you've typed?"

test "Undo asks before it drops a crack that's been typed and not recorded" {
  tab = at_flaws()
  record_flaw(tab, "Slag", 100, 10)
  tab.click("Crack")
  place(tab, 500, 5)
  tab.click("Undo")
  expect tab.is_visible(discard_question)
  tab.click("Cancel")
  expect tab.texts(css(".flaw-name")) == ["1 Slag"] and tab.is_checked("Crack")
  expect tab.value("Where does it start?") == "500" and tab.value("How long is it?") == "5"
  tab.click("Undo")
  tab.click(css("dialog button", text: "Discard"))
  expect tab.count(css(".flaw-name")) == 0 and not tab.is_checked("Crack")
  expect tab.value("Where does it start?") == "" and tab.value("How long is it?") == ""
  tab.click("Redo")
  expect tab.texts(css(".flaw-name")) == ["1 Slag"] and not tab.is_visible(discard_question)
}

// The first example, with a step to undo and a step to redo.
fn with_history(browser: Str) -> BrowserTab {
  tab = open_tab("/", browser: browser)
  tab.click("Remove flaw 5")
  set_limit(tab, "Margin", "20")
  tab.click("Undo")
  tab
}

test "Undo and Redo ask about anything that's typed, and then do nothing or what they always do" {
  set_time_limit(120s)
  (way_there, field) = each(
    ("Pipe", "Weld number (optional)"),
    ("Pipe", "Outside diameter"),
    ("Pipe", "Wall thickness"),
    ("Earlier repairs", "Where does it start?"),
    ("Flaws", "How long is it?"),
    ("Change flaw 2", "How long is it?"),
    ("Verdict", "Depth"),
  )

  button = each("Undo", "Redo")
  untyped = with_history("other")
  untyped.click(way_there)
  untyped.click(button)
  expect not untyped.is_visible(discard_question)

  tab = with_history("own")
  tab.click(way_there)
  tab.type(field, "7")
  (before, saved) = (tab.screen(), tab.stored(:unsent, "inspection"))
  tab.click(button)
  expect tab.is_visible(discard_question)
  tab.click("Cancel")
  expect tab.screen() == before and tab.value(field) == "7"
  expect tab.stored(:unsent, "inspection") == saved
  tab.click(button)
  tab.click(css("dialog button", text: "Discard"))
  expect tab.screen() == untyped.screen()
  expect tab.stored(:unsent, "inspection") == untyped.stored(:unsent, "inspection")
}

test "a yes to Undo doesn't erase what another tab did while the question was open" {
  tab = with_history("own")
  tab.type("Depth", "1.2")
  tab.click("Undo")
  open_tab("/", browser: "own").click("Remove flaw 3")
  tab.click(css("dialog button", text: "Discard"))
  expect tab.texts(css(".dial .flaw text")) == ["1", "2", "4"]
}

test "with nothing typed, two quick presses of Undo take back two steps" {
  tab = open_tab("/")
  for number in [5, 3] { tab.click("Remove flaw {number}") }

  tab.double_click("Undo")
  expect tab.count(css(".dial .flaw")) == 5
}
