// A claim that was part paid, when it's back in the queue.
import test_tabs { BrowserTab, css, open_tab }
import ../steps {
  add_rows, close_month, decide, doubts_on, open_claim, open_with, replace_month, set_limit,
  take_off, totals,
}

with test_tabs

const dinner = "2026-12-01,Ana Ruiz,Dinner,Luca,70,,,"
const wine = "$22.00 was taken off this claim for Alcohol. Approving it now repays that too."

// The heading and the words of a claim's first doubt.
fn flag_on(tab: BrowserTab, number: Int) -> List<Text> {
  open_claim(tab, number)
  tab.texts(css(".doubt h3, .doubt p"))[..2]
}

test "the wine isn't paid once a matched guest has sent the dinner back, even in the next month" {
  set_time_limit(120s)
  tab = open_with("2026-12-01,Ana Ruiz,Dinner,Luca,70,Ben,,")
  take_off(tab, 1, "22", "Alcohol")
  add_rows(tab, "2026-12-08,Ben Okafor,Taxi,Cabs,20,,,")
  tab.click("Approve all")
  expect totals(tab) == ["$90.00", "$20.00", "$0.00", "$70.00"]
  expect flag_on(tab, 1) == ["Taken off before", wine]

  close_month(tab)
  tab.reload()
  expect flag_on(tab, 1) == ["Taken off before", wine]
  take_off(tab, 1, "22", "Alcohol")
  expect totals(tab) == ["$70.00", "$48.00", "$22.00", "$0.00"]
  expect doubts_on(tab, 1) == ["No doubts"]
}

test "only Undo forgets a take-off, and the flag names the last one and needs no reason" {
  set_time_limit(120s)
  tab = open_with(dinner)
  take_off(tab, 1, "22", "Alcohol")
  tab.click("Undo")
  expect tab.texts(css(".piles h2")) == ["No doubts · 1"]
  tab.click("Redo")
  decide(tab, 1, "Reopen")
  expect flag_on(tab, 1) == ["Taken off before", wine]

  tip = "$10.00 was taken off this claim for Tip. Approving it now repays that too."
  take_off(tab, 1, "10", "Tip")
  set_limit(tab, "Meals", "40", sends_back: 1)
  expect flag_on(tab, 1) == ["Taken off before", tip]
  decide(tab, 1, "Trim to $40.00")
  set_limit(tab, "Meals", "75", sends_back: 1)
  expect flag_on(tab, 1) == ["Taken off before", tip]
  decide(tab, 1, "Approve")
  expect totals(tab) == ["$70.00", "$70.00", "$0.00", "$0.00"]
}

test "a take-off that an earlier version saved is remembered too" {
  tab = open_tab("/")
  tab.store(
    :local,
    "month",
    `{"expenses":[{"date":"2026-12-01","claimant":"Ana","category":"meal","merchant":"Luca","amount":7000}],`
      + `"decisions":[{"id":0,"verdict":{"take_off":[2200,"alcohol"]}}]}`,
  )
  tab.reload()
  decide(tab, 1, "Reopen")
  tab.reload()
  expect flag_on(tab, 1) == ["Taken off before", wine]
}

test "Replace keeps a carried claim's take-off, and gives no new claim that of one which it drops" {
  set_time_limit(120s)
  tab = open_with("{dinner}\n2026-12-08,Ben Okafor,Taxi,Cabs,20,,,")
  decide(tab, 2, "Approve")
  close_month(tab)
  add_rows(tab, "2026-12-09,Cy Dale,Kit,Depot,200,,,")
  for number in [1, 3] { take_off(tab, number, "22", "Alcohol") }
  replace_month(tab, "2026-12-10,Dee Park,Kit,Shop,100,,,")
  expect flag_on(tab, 1) == ["Taken off before", wine]
  expect doubts_on(tab, 3) == ["No doubts"]
}

test "the flag is on just its own claim, which Replace drops with it, and Undo brings back" {
  set_time_limit(120s)
  tab = open_with("{dinner}\n2026-12-01,Ana Ruiz,Parking,Luca,5,,,")
  take_off(tab, 1, "22", "Alcohol")
  decide(tab, 1, "Reopen")
  expect doubts_on(tab, 1) == ["Taken off before"] and doubts_on(tab, 2) == ["No doubts"]

  replace_month(tab, dinner)
  expect totals(tab)[0] == "$70.00" and doubts_on(tab, 1) == ["No doubts"]
  tab.click("Undo")
  expect totals(tab)[0] == "$75.00" and flag_on(tab, 1) == ["Taken off before", wine]
}
