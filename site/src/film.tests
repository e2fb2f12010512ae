import test_tabs { BrowserTab, css, open_tab }
import ./helpers { cover_of }

// A flaw from 40 to 50 is wholly inside the stretches of 30 mm that are centered from 35 to 55.
expect corners(Survey(cover_of(100, [(40, 10)]), 30))
  == [(0, 0), (25, 0), (35, 10), (55, 10), (65, 0), (100, 0)]

fn has_band(tab: BrowserTab, class: Str, start: Int, length: Int) -> Bool {
  tab.count(css(".strip .{class} rect[x='{start}'][width='{length}']")) == 1
}

test "the strip draws each thing where it is, in two pieces if it crosses zero" with test_tabs {
  tab = open_tab("/")
  expect tab.is_visible("The worst stretch runs 330 to 630 mm, and holds 46 mm of flaws.")
  expect has_band(tab, "worst", 330, 300) and has_band(tab, "earlier", 640, 90)
  expect has_band(tab, "section", 979, 39) and has_band(tab, "section", 0, 47)
  expect has_band(tab, "kind-undercut", 470, 32) and tab.count(css(".strip .flaw")) == 5
  expect tab.attribute(css(".graph .limit"), "d") == "M0 -50H1018"
}
