// A claim that was rejected as a duplicate, when its original goes back to the queue.
import test_tabs { BrowserTab, css }
import ../steps { add_rows, decide, doubts_on, open_claim, open_with, set_limit, totals }

with test_tabs

const dinner_twice = """
  2026-12-01,Ana Ruiz,Dinner,Luca,120,Ben Okafor
  2026-12-01,Ben Okafor,Dinner,Luca,120,Ana Ruiz
  """

const both_decided: List<Text> = ["$240.00", "$120.00", "$120.00", "$0.00"]
const both_pending: List<Text> = ["$240.00", "$0.00", "$0.00", "$240.00"]

fn pay_first_copy(rows: Str) -> BrowserTab {
  tab = open_with(rows)
  decide(tab, 1, "Approve")
  decide(tab, 2, "Reject as a duplicate")
  tab.reload()
  tab
}

fn reopen(tab: BrowserTab, number: Int) {
  open_claim(tab, number)
  tab.click("Reopen")
}

test "a duplicate goes back when its original is reopened, and Undo brings back both" {
  tab = pay_first_copy(dinner_twice)
  reopen(tab, 1)
  expect totals(tab) == both_pending
  expect tab.is_visible("That sent 1 other claim back to the queue, including 1 duplicate.")
  for number in [1, 2] { expect doubts_on(tab, number) == ["Claimed twice?"] }
  tab.click("Undo")
  expect totals(tab) == both_decided
}

test "the duplicate can be paid once its original is rejected" {
  tab = pay_first_copy(dinner_twice)
  reopen(tab, 1)
  decide(tab, 1, "Reject", note: "Ben paid")
  expect totals(tab) == ["$240.00", "$0.00", "$120.00", "$120.00"]
  expect doubts_on(tab, 2) == ["Refused before"]
  decide(tab, 2, "Approve")
  tab.click("Repayment")
  expect tab.texts(css(".statement h3, .due b")) == ["Ana Ruiz", "$0.00", "Ben Okafor", "$120.00"]
}

test "a lower limit counts the duplicate among the claims that it sends back" {
  tab = pay_first_copy(dinner_twice)
  set_limit(tab, "Meals", "50", sends_back: 2)
  expect totals(tab) == both_pending
}

test "so does a guest who's matched late, whatever the duplicate's category" {
  tab = pay_first_copy("2026-12-01,Ana Ruiz,Dinner,Luca,60,Ben\n2026-12-01,Ana Ruiz,Visit,Luca,60,")
  add_rows(tab, "2026-12-08,Ben Okafor,Taxi,Cabs,20,")
  expect totals(tab) == ["$140.00", "$0.00", "$0.00", "$140.00"]
  expect tab.is_visible(
    "A guest was matched to a new claimant, so 2 claims went back to the queue."
  )
}

test "the duplicate of a trimmed claim goes back when the trim does" {
  tab = open_with("{dinner_twice}\n2026-12-01,Ana Ruiz,Lunch,Fork,30,")
  decide(tab, 3, "Approve")
  decide(tab, 1, "Trim to $105.00")
  decide(tab, 2, "Reject as a duplicate")
  reopen(tab, 3)
  expect totals(tab) == ["$270.00", "$0.00", "$0.00", "$270.00"]
  expect tab.is_visible("That sent 2 other claims back to the queue, including 1 duplicate.")
}

test "a rejection by Reject stays, whatever its words" {
  tab = open_with(dinner_twice)
  decide(tab, 1, "Approve")
  decide(tab, 2, "Reject", note: "The same bill as claim #1 from Ana Ruiz.")
  reopen(tab, 1)
  expect totals(tab) == ["$240.00", "$0.00", "$120.00", "$120.00"]
  expect not tab.screen().contains("back to the queue")
}
