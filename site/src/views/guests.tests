import test_tabs { css }
import ../steps { open_claim, open_sample }

test "a guest who's added takes one share, however their name is typed" with test_tabs {
  tab = open_sample()
  open_claim(tab, 17)
  tab.click("Correct the guests")
  tab.paste("Guests", "ben okafor, BEN OKAFOR, sofia lindqvist,")
  tab.click("Save guests")
  expect tab.texts(css(".gauge b")) == ["Sofia Lindqvist", "Ben Okafor"]
  expect tab.texts(css(".gauge li")) == ["This claim: $56.15 pending", "This claim: $56.15 pending"]
  tab.click("Approve")
  expect tab.is_visible("$112.30 to repay") and not tab.is_visible("Correct the guests")
}
