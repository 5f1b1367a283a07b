import test_tabs { css, open_tab, role, wait }
import ../steps { decide, doubts_on, heading, open_claim, open_sample, open_with, totals }

with test_tabs

test "allowances shrink with each approval, and the last meal is trimmed to what's left" {
  set_time_limit(120s)
  tab = open_sample()
  decide(tab, 5, "Approve")
  expect heading(tab) == "Claim #6 · Meal"
  expect tab.texts(css(".gauge .left")) == ["$56.60 left"]
  expect tab.is_disabled("Trim")
  decide(tab, 6, "Approve")
  expect tab.texts(css(".gauge .left")) == ["$75.00 left", "$29.85 left"]
  tab.click("Trim to $78.36")
  expect tab.texts(css(".gauge .left")) == ["$26.49 left", "$0.00 left"]
  expect tab.texts(css(".stamp, .decided h3")) == ["Trimmed", "$78.36 to repay, $18.65 refused"]
  expect totals(tab) == ["$4,591.78", "$123.51", "$18.65", "$4,449.62"]
  expect tab.attribute(css(".bar .is-refused"), "style") == "flex-grow: 1865;"

  open_claim(tab, 5)
  tab.click("Reopen")
  expect tab.is_visible("That made room for 1 trimmed claim, now back in the queue.")
  expect totals(tab) == ["$4,591.78", "$26.75", "$0.00", "$4,565.03"]
}

test "going over a limit, or rejecting, takes more than spaces" {
  tab = open_sample()
  decide(tab, 17, "Reject", note: "  ")
  expect tab.has_text(css(".deciding [role=alert]"), "Write a reason to reject it.")
  decide(tab, 17, "Approve", note: "  ")
  expect tab.has_text(css(".deciding [role=alert]"), "This goes over a limit.")
  expect tab.is_focused("Reason or question") and totals(tab)[3] == "$4,591.78"

  decide(tab, 17, "Approve", note: "Bid deadline")
  open_claim(tab, 17)
  expect tab.is_visible("$37.30 over the $75.00 daily meal limit. Allowed: Bid deadline")
  expect tab.texts(css(".gauge .left")) == ["$37.30 over"]
}

test "characters that can't be seen are no reason" {
  tab = open_with("2026-12-01,Ana Ruiz,Dinner,Luca,140,")
  decide(tab, 1, each("Approve", "Reject"), note: each("\u{200b}", "\u{2060} \u{ad}", "\u{3164}"))
  expect totals(tab)[3] == "$140.00"
}

test "a dinner's second copy is rejected in one press, and each diner is charged once" {
  tab = open_sample()
  decide(tab, 1, "Approve")
  tab.click("Reject as a duplicate")
  expect tab.is_visible("The same bill as claim #1 from Ana Ruiz.")
  expect tab.texts(css(".gauge .left")) == List.filled(4, Text("$13.00 left"))
}

test "paying the second copy takes a tick as well as a reason" {
  tab = open_sample()
  decide(tab, 1, "Approve")
  decide(tab, 2, "Approve", note: "Split over two cards")
  expect totals(tab)[1] == "$248.00"
  tab.click("It’s a separate bill")
  tab.click("Approve")
  expect totals(tab)[1] == "$496.00"
}

test "one bill isn't paid twice under two categories" {
  set_time_limit(120s)
  tab = open_with("""
    2026-12-01,Ana Ruiz,Hotel,Harbor Inn,190,
    2026-12-01,Ana Ruiz,Travel,Harbor Inn,190,
    """)
  for (number, other) in [(1, 2), (2, 1)] {
    expect doubts_on(tab, number) == ["Claimed twice?"]
    expect tab.texts(css(".related .about b")) == ["#{other} Harbor Inn"]
  }

  decide(tab, 1, "Approve")
  decide(tab, 2, "Approve", note: "Parking")
  expect totals(tab)[1] == "$190.00" and tab.is_visible("Reject as a duplicate")
  expect tab.texts(css(".gauge .left")) == ["$500.00 left"]
  tab.click("It’s a separate bill")
  decide(tab, 2, "Approve", note: " ")
  expect totals(tab)[1] == "$190.00"
  decide(tab, 2, "Approve", note: "Parking")
  expect totals(tab)[1] == "$380.00"
}

test "a shared dinner is caught when its guest hands it in as something else" {
  tab = open_with("""
    2026-12-01,Ana Ruiz,Dinner,Luca,70,Ben Okafor
    2026-12-01,Ben Okafor,Client visit,Luca,70,
    """)
  for number in [1, 2] { expect doubts_on(tab, number) == ["Claimed twice?"] }
  expect tab.is_visible("Another claim with a person in common has the same day, place and amount.")
}

test "under two categories, another amount or a stranger makes it another bill" {
  tab = open_with(
    each(
      "2026-12-01,Ana Ruiz,Hotel,Harbor Inn,190,\n2026-12-01,Ana Ruiz,Travel,Harbor Inn,190.01,",
      "2026-12-01,Ana Ruiz,Dinner,Luca,70,Ben Okafor\n2026-12-01,Cy Dale,Client visit,Luca,70,",
    )
  )
  expect tab.texts(css(".piles h2")) == ["No doubts · 2"]
}

test "a half-written reason stays with its own claim" {
  tab = open_sample()
  tab.type("Reason or question", "Check with")
  open_claim(tab, 17)
  expect tab.value("Reason or question") == ""
  open_claim(tab, 1)
  expect tab.value("Reason or question") == "Check with"
}

test "the claims with no doubts are approved together, and undone together" {
  tab = open_sample()
  tab.click("Approve all")
  expect totals(tab)[1] == "$1,593.82"
  expect tab.texts(css(".piles h2")) == ["Needs a look · 13", "Decided · 11"]
  tab.click("Undo")
  expect totals(tab)[1] == "$0.00"
  tab.click("Redo")
  tab.reload()
  expect totals(tab)[1] == "$1,593.82"
}

test "the queue doesn't move on from under someone who has pressed Undo" {
  tab = open_sample()
  tab.click("Approve")
  expect not tab.is_visible(role(:button, "Approve")) and tab.is_disabled("Reopen")
  tab.click("Undo")
  wait(2s)
  expect heading(tab) == "Claim #1 · Meal" and tab.is_visible(role(:button, "Approve"))
}

test "two tabs share one allowance, and neither can undo the other's work" {
  first = open_sample()
  second = open_tab("/")
  open_claim(first, 3)
  open_claim(second, 4)
  first.click("Approve")
  second.click("Approve")
  expect totals(second)[1] == "$389.00"
  second.click("Trim to $111.00")
  expect totals(first)[1] == "$500.00" and first.is_disabled("Undo")
}

// The first and the last are too far apart to count together, but both count with the middle one.
const depot_rows = """
  2026-12-01,Ana Ruiz,Equipment,Depot,240,
  2026-12-03,Ana Ruiz,Equipment,Depot,241,
  2026-12-04,Ana Ruiz,Equipment,Depot,242,
  """

test "every part of a split purchase is flagged, and shows the others" {
  tab = open_with(depot_rows)
  expect tab.texts(css(".stub .danger")) == List.filled(3, Text("Split purchase?"))
  for (number, one, other) in [(1, 2, 3), (2, 1, 3), (3, 1, 2)] {
    open_claim(tab, number)
    expect tab.texts(css(".related .about b")) == ["#{one} Depot", "#{other} Depot"]
    expect tab.texts(css(".doubt p")) == [
      "3 purchases at Depot come to $723.00, which is $223.00 over the $500.00 single purchase limit.",
    ]
  }
}

test "a split purchase is held to the limit when its middle part is paid first" {
  tab = open_with(depot_rows)
  for number in [2, 1, 3] { decide(tab, number, "Approve") }
  expect totals(tab)[1] == "$481.00"
  expect tab.has_text(css(".deciding [role=alert]"), "This goes over a limit.")
  expect tab.texts(css(".gauge .left, .gauge li")) == [
    "$19.00 left",
    "#1: $240.00 approved",
    "#2: $241.00 approved",
    "This claim: $242.00 pending",
  ]
  tab.click("Trim to $19.00")
  expect totals(tab) == ["$723.00", "$500.00", "$223.00", "$0.00"]
  expect tab.texts(css(".doubt h3, .decided p")) == [
    "Split purchase?",
    "$223.00 over the $500.00 single purchase limit, counting claims already approved.",
  ]
}

test "a split purchase is held to the limit when its middle part is paid last" {
  tab = open_with(depot_rows)
  for number in [1, 3] { decide(tab, number, "Approve") }
  decide(tab, 2, "Trim to $18.00")
  expect totals(tab)[1] == "$500.00"
}

test "a rejected purchase doesn't tie its neighbors together" {
  tab = open_with(depot_rows)
  decide(tab, 2, "Reject", note: "Not for work")
  expect tab.texts(css(".piles h2")) == ["No doubts · 2", "Decided · 1"]
  tab.click("Approve all")
  expect totals(tab)[1] == "$482.00"
}
