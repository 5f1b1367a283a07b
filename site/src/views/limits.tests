import test_tabs { css, open_tab }
import ../steps { decide, open_claim, open_sample, paste_rows, set_limit, take_off, totals }

with test_tabs

test "a lower limit warns of what it will reopen, and then reopens it" {
  tab = open_sample()
  tab.click("Approve all")
  set_limit(tab, "Hotels", "187.50", sends_back: 1)
  expect totals(tab)[1] == "$1,215.82"
  decide(tab, 8, "Trim to $375.00")
  expect totals(tab)[2] == "$3.00"
}

test "each field sets its own limit" {
  tab = open_sample()
  tab.click("Limits")
  tab.type("Meals", "50")
  tab.type("Single purchases", "1,000")
  tab.type("Currency", "EUR")
  tab.click("Save limits")
  for (number, left) in [(5, "€50.00 left"), (3, "€1,000.00 left"), (8, "€200.00 left")] {
    open_claim(tab, number)
    expect tab.texts(css(".gauge .left"))[0] == left
  }
}

test "a mistyped limit can't be saved, and Cancel forgets it" {
  tab = open_sample()
  tab.click("Limits")
  tab.type("Meals", each("", "0", "lots"))
  expect tab.is_disabled("Save limits")
    and tab.is_visible("Enter an amount from 0.01 to 10,000,000.")
  tab.click("Cancel")
  tab.click("Limits")
  expect tab.value("Meals") == "75.00"
}

test "a reason outlasts a lower limit only if it was written about going over" {
  tab = open_sample()
  decide(tab, 19, "Approve", note: "Receipt seen")
  decide(tab, 17, "Approve", note: "Bid deadline")
  set_limit(tab, "Meals", "50", sends_back: 1)
  expect totals(tab)[1] == "$112.30"
}

test "a month in pounds is read, explained and downloaded in pounds" {
  set_time_limit(120s)
  tab = open_tab("/")
  set_limit(tab, "Currency", "GBP")
  paste_rows(tab, """
    2026-12-01,Ana Ruiz,Dinner,Luca,£90,,,
    2026-12-02,Ben Okafor,Hotel,Inn,GBP 230,,1,
    2026-12-03,Cy Dale,Taxi,Cabs,$20,,,
    """)
  expect tab.texts(css(".problems p")) == ["Line 4: “$20” isn’t an amount above zero in GBP."]
  tab.click("Start reviewing")
  decide(tab, 1, "Trim to £75.00")
  take_off(tab, 2, "£35", "Minibar")

  for button in ["Repayment", "Totals only"] { tab.click(button) }
  expect tab.texts(css(".remark"))
    == ["£15.00 over the £75.00 daily meal limit.", "£35.00 taken off: Minibar."]
  expect tab.downloads()[0].text().lines()[1..]
    == ["Ana Ruiz,GBP,90.00,75.00,15.00,0.00", "Ben Okafor,GBP,230.00,195.00,35.00,0.00"]
}
