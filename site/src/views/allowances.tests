import test_tabs { css }
import ../steps { decide, heading, open_sample, open_with }

with test_tabs

test "each day shows what's left, and the days that are overclaimed stand out" {
  set_time_limit(120s)
  tab = open_sample()
  for number in [1, 5, 8] { decide(tab, number, "Approve") }
  tab.click("Allowances")
  expect tab.is_visible("Tom Hale, Dec 1: $13.00 left")

  // Ana, Ben and Grace on the 15th, Priya on the 3rd and Sofia on the 11th, but not the 1st's
  // dinner.
  expect tab.texts(css(".crossed .balance"))
    == ["$75.00 left", "$75.00 left", "$75.00 left", "$56.60 left", "$75.00 left"]
  expect tab.texts(css(".crossed small"))
    == ["+$80.00", "+$80.00", "+$80.00", "+$75.25", "+$112.30"]
  tab.click("Priya Nair, Dec 3: $56.60 left")
  expect tab.texts(css(".gauge li"))
    == ["#5: $18.40 approved", "#7: $48.50 pending", "#6: $26.75 pending"]
  expect tab.attribute(css(".day[aria-pressed=true] .is-approved"), "style") == "width: 19.6%;"
  expect tab.attribute(css(".day[aria-pressed=true] .is-pending"), "style") == "width: 80.3%;"

  tab.click("Hotels")
  tab.click("Priya Nair, Dec 4: $11.00 left")
  tab.click(css(".related"))
  expect heading(tab) == "Claim #8 · Hotel"
}

test "a month with no meals says so" {
  tab = open_with("2027-01-04,Ana,taxi,Cab,20")
  tab.click("Allowances")
  expect tab.is_visible("There are no such claims this month.")
}
