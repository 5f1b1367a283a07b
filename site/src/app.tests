import test_tabs { css, open_tab }
import ./steps { heading, open_claim, open_sample, totals }

with test_tabs

test "the sample month opens at its first doubtful claim, and outlasts a reload" {
  tab = open_sample()
  tab.reload()
  expect totals(tab) == ["$4,591.78", "$0.00", "$0.00", "$4,591.78"]
  expect tab.texts(css(".piles h2")) == ["Needs a look · 13", "No doubts · 11"]
  expect heading(tab) == "Claim #1 · Meal"
  expect tab.texts(css(".receipt dd")) == [
    "Ana Ruiz",
    "Ana Ruiz, Ben Okafor, Priya Nair, Tom Hale",
    "Kickoff dinner with Tom from Northwind",
  ]

  open_claim(tab, 9)
  expect tab.is_visible("Thursday, December 3, 2026")
  expect tab.texts(css(".receipt dd, .receipt .money"))
    == ["Sofia Lindqvist", "2", "The Larimer was full", "$529.00"]
}
