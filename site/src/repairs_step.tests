import test_tabs { css }
import ./page_helpers { at_repairs, place, record_flaw, record_repair }

with test_tabs

test "earlier repairs count each millimeter once, and can tip a repair into a cut-out" {
  tab = at_repairs()
  for (start, length) in [(500, 150), (600, 101), (500, 150)] { record_repair(tab, start, length) }

  expect tab.texts(css(".earlier-repairs span")) == ["500 to 650 mm", "600 to 701 mm"]
  expect tab.is_visible("Repaired so far: 201 mm")
  tab.click("That's all of them")
  record_flaw(tab, "Crack", 100, 4)
  tab.click("That's every flaw")
  expect tab.texts(css(".verdict")) == ["Cut out"]
  tab.click("Earlier repairs")
  tab.click("Remove repair 600 to 701 mm")
  tab.click("Verdict")
  expect tab.texts(css(".verdict")) == ["Repair"]
}

test "removing a repair leaves another that has the same start in the share" {
  tab = at_repairs()
  for length in [255, 20] { record_repair(tab, 500, length) }

  expect tab.texts(css(".earlier-repairs span")) == ["500 to 755 mm", "500 to 520 mm"]
  tab.click("Remove repair 500 to 520 mm")
  expect tab.is_visible("Repaired so far: 255 mm")
  tab.click("Verdict")
  expect tab.texts(css(".verdict")) == ["Cut out"]
}

test "a repair that's half entered holds its question open" {
  tab = at_repairs()
  place(tab, 500, 300)
  tab.click(each("Pipe", "Flaws", "Verdict"))
  expect tab.is_visible("This one isn't recorded yet. Record it or discard it first.")
  expect tab.value("How long is it?") == "300"
  expect tab.is_visible("Has this weld been repaired before?")
}
