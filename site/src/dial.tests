import test_tabs { css, open_tab }
import ./page_helpers { at_repairs, record_flaw, record_repair }

with test_tabs

// An outer edge begins its path, and has a point at the middle and another at the end. On the
// 1018 mm ring, 509 mm is straight down, and the zero mark is straight up.
test "a section and an earlier repair are drawn where they are on the pipe" {
  tab = at_repairs()
  record_repair(tab, 509, 100)
  tab.click("That's all of them")
  record_flaw(tab, "Crack", 25, 10)
  section = tab.attribute(css(".dial .section"), "d") else ""
  earlier = tab.attribute(css(".dial .earlier"), "d") else ""

  // The section is 60 mm, or 21.22°, long, at a radius of 221.
  expect section.starts_with("M0.00 -221.00A") and section.contains(" 79.98 -206.02L")

  // The crack starts at 8.84°, at a radius of 214.
  expect (tab.attribute(css(".dial .mark"), "d") else "").starts_with("M32.89 -211.46A")

  // The repair ends at 215.36°, at a radius of 218.
  expect earlier.starts_with("M0.00 218.00A") and earlier.contains(" -126.17 177.78L")
}

test "each mark on the drawing says what it is" {
  tab = open_tab("/")
  expect tab.count(css(".dial .flaw.kind-slag")) == 2
  expect tab.name_of(css(".dial .group")) == "Acting as one: 1004 to 22 mm, across zero"
  expect tab.name_of(css(".dial .section")) == "Section A: 979 to 47 mm, across zero"
}

test "flaws that act as one are still drawn one by one" {
  tab = open_tab("/")

  // Flaw 1 starts 14 mm, or 4.95°, before the top, at a radius of 185. Flaw 2 starts after it.
  expect (tab.attribute(css(".dial .kind-fusion .mark"), "d") else "").starts_with(
    "M-15.97 -184.31A"
  )
  expect tab.count(css(".dial .kind-slag .mark[d^='M4.81 -194.94A']")) == 1
}
