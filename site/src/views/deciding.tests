import test_tabs { css, open_tab, role, wait }
import ../steps { decide, heading, open_claim, open_sample, totals }

with test_tabs

test "allowances shrink with each approval, and the last meal is trimmed to what's left" {
  set_time_limit(120s)
  tab = open_sample()
  decide(tab, 5, "Approve")
  expect heading(tab) == "Claim #6 · Meal"
  expect tab.texts(css(".gauge .left")) == ["$56.60 left"]
  expect tab.is_disabled("Trim")
  decide(tab, 6, "Approve")
  expect tab.texts(css(".gauge .left")) == ["$75.00 left", "$29.85 left"]
  tab.click("Trim to $78.36")
  expect tab.texts(css(".gauge .left")) == ["$26.49 left", "$0.00 left"]
  expect tab.texts(css(".stamp, .decided h3")) == ["Trimmed", "$78.36 to repay, $18.65 refused"]
  expect totals(tab) == ["$4,591.78", "$123.51", "$18.65", "$4,449.62"]
  expect tab.attribute(css(".bar .is-refused"), "style") == "flex-grow: 1865;"

  open_claim(tab, 5)
  tab.click("Reopen")
  expect tab.is_visible("That made room for 1 trimmed claim, now back in the queue.")
  expect totals(tab) == ["$4,591.78", "$26.75", "$0.00", "$4,565.03"]
}

test "going over a limit, or rejecting, takes more than spaces" {
  tab = open_sample()
  decide(tab, 17, "Reject", note: "  ")
  expect tab.has_text(css(".deciding [role=alert]"), "Write a reason to reject it.")
  decide(tab, 17, "Approve", note: "  ")
  expect tab.has_text(css(".deciding [role=alert]"), "This goes over a limit.")
  expect tab.is_focused("Reason or question") and totals(tab)[3] == "$4,591.78"

  decide(tab, 17, "Approve", note: "Bid deadline")
  open_claim(tab, 17)
  expect tab.is_visible("$37.30 over the $75.00 daily meal limit. Allowed: Bid deadline")
  expect tab.texts(css(".gauge .left")) == ["$37.30 over"]
}

test "a dinner's second copy is rejected in one press, and each diner is charged once" {
  tab = open_sample()
  decide(tab, 1, "Approve")
  tab.click("Reject as a duplicate")
  expect tab.is_visible("The same bill as claim #1 from Ana Ruiz.")
  expect tab.texts(css(".gauge .left")) == List.filled(4, Text("$13.00 left"))
}

test "paying the second copy takes a tick as well as a reason" {
  tab = open_sample()
  decide(tab, 1, "Approve")
  decide(tab, 2, "Approve", note: "Split over two cards")
  expect totals(tab)[1] == "$248.00"
  tab.click("It’s a separate bill")
  tab.click("Approve")
  expect totals(tab)[1] == "$496.00"
}

test "a half-written reason stays with its own claim" {
  tab = open_sample()
  tab.type("Reason or question", "Check with")
  open_claim(tab, 17)
  expect tab.value("Reason or question") == ""
  open_claim(tab, 1)
  expect tab.value("Reason or question") == "Check with"
}

test "the claims with no doubts are approved together, and undone together" {
  tab = open_sample()
  tab.click("Approve all")
  expect totals(tab)[1] == "$1,593.82"
  expect tab.texts(css(".piles h2")) == ["Needs a look · 13", "Decided · 11"]
  tab.click("Undo")
  expect totals(tab)[1] == "$0.00"
  tab.click("Redo")
  tab.reload()
  expect totals(tab)[1] == "$1,593.82"
}

test "the queue doesn't move on from under someone who has pressed Undo" {
  tab = open_sample()
  tab.click("Approve")
  expect not tab.is_visible(role(:button, "Approve")) and tab.is_disabled("Reopen")
  tab.click("Undo")
  wait(2s)
  expect heading(tab) == "Claim #1 · Meal" and tab.is_visible(role(:button, "Approve"))
}

test "two tabs share one allowance, and neither can undo the other's work" {
  first = open_sample()
  second = open_tab("/")
  open_claim(first, 3)
  open_claim(second, 4)
  first.click("Approve")
  second.click("Approve")
  expect totals(second)[1] == "$389.00"
  second.click("Trim to $111.00")
  expect totals(first)[1] == "$500.00" and first.is_disabled("Undo")
}
