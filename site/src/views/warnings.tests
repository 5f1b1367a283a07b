import test_tabs { css }
import ../steps { decide, fill_in, open_with }

test "the claim's page and Take off give the same warnings, and share one tick" with test_tabs {
  dinner = "2026-12-01,Ana Ruiz,Dinner,Luca,70,,,"
  tab = open_with("{dinner}\n{dinner}")
  decide(tab, 1, "Approve")
  expect tab.texts(css(".paid-already > *, .excess")) == [
    "Claim #1 already pays for this bill.",
    "Reject as a duplicate",
    "It’s a separate bill",
    "$65.00 of this is over the limit. Approving it needs a reason.",
  ]

  tab.click("It’s a separate bill")
  fill_in(tab, 2, "22", "Alcohol")
  expect tab.texts(css("dialog p, dialog button")) == [
    "Claim #1 already pays for this bill.",
    "$43.00 of the rest is over the limit. Approving it needs a reason.",
    "Cancel",
    "Confirm",
  ]
  expect tab.is_checked(css("dialog [type=checkbox]"))
}
