import test_tabs { css, wait }
import ./steps { heading, open_claim, open_sample, totals }

with test_tabs

test "claims can be decided from the keyboard" {
  tab = open_sample()
  tab.press("a")
  tab.press("a")
  wait(1s)
  tab.press("w")
  expect tab.is_focused("Reason or question")
  tab.type("Reason or question", "a repeat")
  tab.press("escape")
  tab.press("r")
  wait(1s)
  tab.press("t")
  tab.press("n")
  expect heading(tab) == "Claim #4 · Purchase"
  open_claim(tab, 17)
  tab.press("t")
  expect totals(tab) == ["$4,591.78", "$323.00", "$285.30", "$3,983.48"]
  tab.press("ctrl+z")
  expect totals(tab)[1] == "$248.00"
}

test "a key decides nothing from another screen, or from behind a dialog" {
  tab = open_sample()
  tab.click(each("Repayment", "Keyboard shortcuts"))
  tab.press("a")
  expect totals(tab)[1] == "$0.00"
}

test "a reason that's been written lets no key decide a claim that's out of sight" {
  tab = open_sample()
  open_claim(tab, 17)
  tab.type("Reason or question", "Too dear")
  saved = tab.stored(:local, "month")
  tab.click(each("Repayment", "Keyboard shortcuts"))
  for key in ["a", "t", "r", "q"] { tab.press(key) }
  expect tab.stored(:local, "month") == saved
}
