import test_tabs { css }
import ../steps { begin_closing, close_month, decide, open_claim, open_with, totals }
import ./november

with test_tabs

test "a month can't be closed until a claim is decided" {
  tab = open_with(november.rows)
  decide(tab, 3, "Ask", note: "Which client?")
  tab.click("Repayment")
  expect tab.is_visible("Totals only") and not tab.is_visible("Close the month")
}

test "closing says what it will do, carries a question over, and can be undone" {
  tab = november.decided()
  expect begin_closing(tab) == "November 2026"
  expect tab.is_visible("4 claims close, repaying $595.00. 1 claim carries over.")
  tab.click("Close it")
  expect totals(tab) == ["$95.00", "$0.00", "$0.00", "$95.00"]

  tab.click("Undo")
  expect totals(tab) == ["$760.00", "$595.00", "$70.00", "$95.00"]
  tab.click("Review")
  expect tab.texts(css(".piles h2")) == ["Waiting for an answer · 1", "Decided · 4"]

  tab.click("Redo")
  expect tab.count(css(".decided")) == 0
  tab.reload()
  expect totals(tab) == ["$95.00", "$0.00", "$0.00", "$95.00"]
  expect tab.texts(css(".piles h2, .stub small"))
    == ["Waiting for an answer · 1", "#3 Ana Ruiz", "Asked"]
  open_claim(tab, 3)
  expect tab.is_visible("You asked: Which client?")
  tab.click("Repayment")
  expect tab.texts(css(".statement li button")) == ["#3 Oak"]
  expect not tab.is_visible("Close the month")
}

test "a blank or used name is refused" {
  tab = november.closed()
  decide(tab, 3, "Trim to $75.00")
  expect begin_closing(tab) == "November 2026 (2)"
  (name, problem) =
    each((" ", "Give the month a name."), ("November 2026", "A past month already has that name."))
  tab.type("Name", name)
  tab.click("Close it")
  expect tab.is_visible(problem) and totals(tab)[0] == "$95.00"
}

test "an empty month invites the next file, and not the sample" {
  tab = open_with("2026-11-29,Ana Ruiz,Hotel,Harbor Inn,570,,3,")
  decide(tab, 1, "Approve")
  close_month(tab)
  expect not tab.is_visible("Try a sample month")
  tab.click("Load the next file")
  expect tab.is_visible("Load expense lines")
}

test "the currency is fixed while there's a closed month" {
  tab = november.decided()
  close_month(tab)
  tab.click("Limits")
  expect tab.is_disabled("Currency")
  tab.click("Cancel")
  tab.click("Undo")
  tab.click("Limits")
  expect not tab.is_disabled("Currency")
}

test "a closed claim that's damaged is reported, and doesn't come back to be paid again" {
  set_time_limit(120s)
  tab = november.closed()
  saved = tab.stored(:local, "month") else panic("a month was stored")
  tab.store(:local, "month", saved.replace(`"fitted":[7500]`, `"fitted":[7400]`))
  tab.reload()
  expect tab.has_text(css(".alert"), "can’t be read") and totals(tab) == []
}
