import test_tabs { css, wait }
import ../steps { decide, heading, open_sample }

test "a claim is found by its note, and the search is still there afterward" with test_tabs {
  tab = open_sample()
  decide(tab, 17, "Trim to $75.00")
  tab.click("All claims")
  expect tab.count(css("td .link")) == 24
  tab.type(css("input[type=search]"), "worked late")
  wait(1s)
  expect tab.texts(css("tbody td")) == [
    "#17 Maison Bleue", "Dec 11, 2026", "Sofia Lindqvist", "Meal", "Over the limit", "Trimmed",
    "$112.30", "$75.00",
  ]
  tab.click("#17 Maison Bleue")
  expect heading(tab) == "Claim #17 · Meal"
  tab.click("All claims")
  expect tab.count(css("td .link")) == 1
}
