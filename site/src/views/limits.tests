import test_tabs { css }
import ../steps { decide, open_claim, open_sample, set_limit, totals }

with test_tabs

test "a lower limit warns of what it will reopen, and then reopens it" {
  tab = open_sample()
  tab.click("Approve all")
  set_limit(tab, "Hotels", "187.50", sends_back: 1)
  expect totals(tab)[1] == "$1,215.82"
  decide(tab, 8, "Trim to $375.00")
  expect totals(tab)[2] == "$3.00"
}

test "each field sets its own limit" {
  tab = open_sample()
  tab.click("Limits")
  tab.type("Meals", "50")
  tab.type("Single purchases", "1,000")
  tab.type("Currency", "EUR")
  tab.click("Save limits")
  for (number, left) in [(5, "€50.00 left"), (3, "€1,000.00 left"), (8, "€200.00 left")] {
    open_claim(tab, number)
    expect tab.texts(css(".gauge .left"))[0] == left
  }
}

test "a mistyped limit can't be saved, and Cancel forgets it" {
  tab = open_sample()
  tab.click("Limits")
  tab.type("Meals", each("", "0", "lots"))
  expect tab.is_disabled("Save limits")
    and tab.is_visible("Enter an amount from 0.01 to 10,000,000.")
  tab.click("Cancel")
  tab.click("Limits")
  expect tab.value("Meals") == "75.00"
}

test "a reason outlasts a lower limit only if it was written about going over" {
  tab = open_sample()
  decide(tab, 19, "Approve", note: "Receipt seen")
  decide(tab, 17, "Approve", note: "Bid deadline")
  set_limit(tab, "Meals", "50", sends_back: 1)
  expect totals(tab)[1] == "$112.30"
}
