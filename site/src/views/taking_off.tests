import csv
import test_tabs { BrowserTab, css, wait }
import ../steps {
  close_month, decide, doubts_on, fill_in, open_claim, open_with, set_limit, start_month, take_off,
  totals,
}

with test_tabs

const dinner = "2026-12-01,Ana Ruiz,Dinner,Luca,70,,,"

// Opens a decided claim, and returns its stamp, its amount, what it repays and why.
fn outcome_of(tab: BrowserTab, number: Int) -> List<Text> {
  open_claim(tab, number)
  tab.texts(css(".stamp, .total b, .decided h3, .decided p"))
}

test "the wine is refused and the rest repaid, through an undo, a reload and the downloads" {
  set_time_limit(120s)
  tab = open_with(dinner)
  fill_in(tab, 1, "22", "Alcohol")
  expect tab.is_visible("That leaves $48.00 to repay.")
  tab.click("Confirm")
  expect totals(tab) == ["$70.00", "$48.00", "$22.00", "$0.00"]
  tab.click("Undo")
  expect totals(tab) == ["$70.00", "$0.00", "$0.00", "$70.00"] and not tab.is_visible("Confirm")
  tab.click("Redo")
  tab.reload()
  expect outcome_of(tab, 1)
    == ["Part paid", "$70.00", "$48.00 to repay, $22.00 refused", "$22.00 taken off: Alcohol."]
  expect tab.texts(css(".gauge .left")) == ["$27.00 left"]

  for button in ["Repayment", "Totals only", "Download with reasons"] { tab.click(button) }
  expect tab.texts(css(".remark, .amounts > *"))
    == ["$22.00 taken off: Alcohol.", "$70.00", "$48.00"]
  expect tab.downloads().map(file => csv.rows(file.text(), ',')[1].join(",")) == [
    "Ana Ruiz,USD,70.00,48.00,22.00,0.00",
    "Ana Ruiz,#1,2026-12-01,Luca,USD,70.00,48.00,22.00,0.00,$22.00 taken off: Alcohol.",
  ]
  tab.click("All claims")
  expect tab.texts(css("td .badge")) == ["Part paid"]
}

test "the amount is at least a cent and less than the claim, and it has to be for something" {
  set_time_limit(120s)
  tab = open_with(dinner)
  saved = tab.stored(:local, "month")
  tab.click("Take off")
  tab.type("Amount", "22")
  tab.click("Confirm")
  expect tab.texts(css("dialog [role=alert]")) == ["Choose what that was for."]

  tab.click("Alcohol")
  expect tab.count(css("dialog [role=alert]")) == 0
  for amount in ["", "0", "-5", "1.234", "wine", "70", "70.01"] {
    tab.type("Amount", amount)
    tab.click("Confirm")
    why = if amount.starts_with("70") {
      "Take off less than the claim. To repay none of it, reject it."
    } else {
      "Enter an amount of at least a cent, such as 12.50."
    }

    expect tab.texts(css("dialog [role=status], dialog [role=alert]"))
      == ["At least a cent, and less than the claim.", why]
  }

  tab.click("Cancel")
  expect totals(tab) == ["$70.00", "$0.00", "$0.00", "$70.00"]
  expect tab.stored(:local, "month") == saved

  take_off(tab, 1, "69.99", "Tip")
  expect totals(tab) == ["$70.00", "$0.01", "$69.99", "$0.00"]
  decide(tab, 1, "Reopen")
  tab.click("Take off")
  expect tab.value("Amount") == "" and not tab.is_checked("Tip")
  tab.click("Cancel")
  take_off(tab, 1, "0.01", "Tip")
  expect totals(tab) == ["$70.00", "$69.99", "$0.01", "$0.00"]
}

test "the rest of a stay is shared among its nights, and the reason ends with what was written" {
  tab = open_with("2026-12-02,Ben Okafor,Hotel,Harbor Inn,430,,2,")
  take_off(tab, 1, "48.01", "Minibar", note: "See the second page.")
  expect outcome_of(tab, 1)[2..]
    == ["$381.99 to repay, $48.01 refused", "$48.01 taken off: Minibar. See the second page."]
  expect tab.texts(css(".gauge p > *"))
    == ["Night of Dec 2", "$9.00 left", "Night of Dec 3", "$9.01 left"]
}

test "the rest of a meal is shared among its diners, and reopening it reopens the trim it caused" {
  tab = open_with("""
    2026-12-03,Ana Ruiz,Dinner,Fork,130,Ben Okafor,,
    2026-12-03,Ben Okafor,Lunch,Deli,30,,,
    """)
  take_off(tab, 1, "30", "Alcohol")
  open_claim(tab, 1)
  expect tab.texts(css(".gauge p > *")) == ["Ana Ruiz", "$25.00 left", "Ben Okafor", "$25.00 left"]
  decide(tab, 2, "Trim to $25.00")
  expect totals(tab) == ["$160.00", "$125.00", "$35.00", "$0.00"]
  decide(tab, 1, "Reopen")
  expect totals(tab) == ["$160.00", "$0.00", "$0.00", "$160.00"]
  expect tab.texts(css(".piles h2")) == ["Needs a look · 2"]
}

test "only the rest of a purchase counts in its group" {
  tab = open_with("""
    2026-12-04,Cy Dale,Kit,Depot,450,,,
    2026-12-05,Cy Dale,Kit,Depot,120,,,
    """)
  for number in [1, 2] { expect doubts_on(tab, number) == ["Split purchase?"] }
  take_off(tab, 1, "70", "Personal items")
  expect doubts_on(tab, 2) == ["No doubts"]
  for button in ["Approve all", "Repayment"] { tab.click(button) }
  expect tab.texts(css(".statement small, .due b"))
    == ["$570.00 claimed · $70.00 refused · $0.00 pending", "$500.00"]
}

test "a higher limit doesn't repay the wine, and only the rest counts once the month is closed" {
  set_time_limit(120s)
  tab = open_with(dinner)
  take_off(tab, 1, "22", "Alcohol")
  set_limit(tab, "Meals", "90")
  expect totals(tab) == ["$70.00", "$48.00", "$22.00", "$0.00"]
  close_month(tab)
  tab.reload()
  for button in ["Past months", "December 2026"] { tab.click(button) }
  expect tab.texts(css(".due b, .remark")) == ["$48.00", "$22.00 taken off: Alcohol."]

  start_month(tab, "2026-12-01,Ana Ruiz,Lunch,Deli,50,,,")
  expect doubts_on(tab, 2) == ["Adds up"] and tab.is_visible("Trim to $42.00")
  expect tab.texts(css(".related .about b, .related .outcome > *"))
    == ["#1 Luca", "$70.00", "Part paid", "$48.00 approved"]
}

test "the choice is no reason for a rest that's over the limit" {
  set_time_limit(120s)
  tab = open_with("2026-12-01,Ana Ruiz,Dinner,Luca,102,,,")
  fill_in(tab, 1, "27", "Alcohol")
  expect tab.count(css("dialog .excess")) == 0
  tab.type("Amount", "22")
  expect tab.texts(css("dialog .excess b")) == ["$5.00 of the rest is over the limit."]
  tab.type("Reason or note", each("", " \u{200b}"))
  tab.click("Confirm")
  expect tab.texts(css("dialog [role=alert]"))
    == ["The rest goes over a limit. Write a reason to approve it, or take more off."]
  expect totals(tab) == ["$102.00", "$0.00", "$0.00", "$102.00"]

  tab.type("Reason or note", "Airport")
  tab.click("Confirm")
  set_limit(tab, "Meals", "60")
  expect outcome_of(tab, 1)[2..] == [
    "$80.00 to repay, $22.00 refused",
    "$22.00 taken off: Alcohol. $20.00 over the $60.00 daily meal limit. Allowed: Airport",
  ]
}

test "a note on a rest that fitted is no reason under a lower limit, though the claim was over" {
  tab = open_with("2026-12-01,Ana Ruiz,Dinner,Luca,90,,,")
  tab.type("Reason or question", "Two glasses")
  take_off(tab, 1, "$22.00", "Alcohol")
  expect outcome_of(tab, 1)[3] == "$22.00 taken off: Alcohol. Two glasses"
  set_limit(tab, "Meals", "67.99", sends_back: 1)
  expect totals(tab) == ["$90.00", "$0.00", "$0.00", "$90.00"]
}

test "a copy of a part-paid bill needs the tick and a reason, even with something taken off" {
  set_time_limit(120s)
  tab = open_with("{dinner}\n{dinner}")
  take_off(tab, 1, "40", "Alcohol")
  expect doubts_on(tab, 2) == ["Claimed twice?", "Refused before"]
  take_off(tab, 2, "30", "Tip", note: "Two cards")
  expect tab.has_text(css("dialog [role=alert]"), "approved already")
  expect totals(tab) == ["$140.00", "$30.00", "$40.00", "$70.00"]
  tab.click(css("dialog [type=checkbox]"))
  tab.click("Confirm")
  expect outcome_of(tab, 2)[2..]
    == ["$40.00 to repay, $30.00 refused", "$30.00 taken off: Tip. A separate bill: Two cards"]
}

test "no key decides the claim from the dialog, and Enter confirms" {
  tab = open_with("2026-12-01,Ana Ruiz,Dinner,Luca,90,,,")
  tab.type("Reason or question", "Seen")
  fill_in(tab, 1, "22", "Tip")
  for key in ["a", "t", "r", "q", "n"] { tab.press(key) }
  expect totals(tab) == ["$90.00", "$0.00", "$0.00", "$90.00"]
  tab.press_in("Amount", "enter")
  expect totals(tab) == ["$90.00", "$68.00", "$22.00", "$0.00"]
}

test "on a phone, a refusal is in view and the claim can be part paid" {
  set_time_limit(120s)
  tab = open_with("2026-12-01,Ana Ruiz,Hotel,Harbor Inn,9999999,,1,")
  tab.resize(340, 480)
  fill_in(tab, 1, "22", "Personal items")
  tab.press_in("Amount", "enter")
  wait(1s)
  (frame, alert) = (tab.bounding_box(css("dialog")), tab.bounding_box(css("[role=alert].danger")))
  expect frame.x >= 0.0 and frame.x + frame.width <= 340.0 and frame.y + frame.height <= 480.0
  expect frame.y <= alert.y and alert.y + alert.height <= frame.y + frame.height
  expect not tab.overflows_horizontally(css("dialog"))

  tab.type("Reason or note", "Agreed")
  tab.click("Confirm")
  expect outcome_of(tab, 1)[0] == "Part paid"
  for screen in ["Review", "Allowances", "All claims", "Repayment"] {
    tab.click(screen)
    expect not tab.overflows_horizontally(css("html"))
  }
}
