// A bill that was rejected or cut, when all or part of it is handed in again.
import test_tabs { BrowserTab, css }
import ../steps {
  add_rows, decide, doubts_on, open_claim, open_with, start_next_month, take_off, totals,
}

with test_tabs

// The headings of a claim's doubts, and each claim that they show with its reason.
fn evidence_on(tab: BrowserTab, number: Int) -> List<Text> {
  open_claim(tab, number)
  tab.texts(css(".doubt h3, .related .about b, .reason"))
}

test "Approve all pays no bill that was cut or rejected, whether or not its month has closed" {
  set_time_limit(120s)
  tab = open_with(
    "2026-12-01,Ana Ruiz,Dinner,Luca,50,,,\n2026-12-02,Cy Dale,Other,Gym,60,,,Membership"
  )
  take_off(tab, 1, "22", "Alcohol")
  decide(tab, 2, "Reject", note: "Not for work")
  again = """
    2026-12-01,Ana Ruiz,Dinner,Luca,28,,,No wine
    2026-12-02,Cy Dale,Other,Gym,60,,,Wellbeing
    2026-12-01,Ben Okafor,Dinner,Luca,28,,,
    2026-12-08,Ana Ruiz,Dinner,Luca,28,,,
    """
  if each(false, true) { start_next_month(tab, again) } else { add_rows(tab, again) }

  expect tab.texts(css(".pile-clear .stub .muted")) == ["#5 Ben Okafor", "#6 Ana Ruiz"]
  tab.click("Approve all")
  expect totals(tab)[3] == "$88.00"
  expect evidence_on(tab, 3) == ["Refused before", "#1 Luca", "$22.00 taken off: Alcohol."]
  expect evidence_on(tab, 4) == ["Refused before", "#2 Gym", "Not for work"]
}

test "only a lower-numbered claim raises the flag, which needs no reason, in any category" {
  set_time_limit(120s)
  tab = open_with("2026-12-01,Ana Ruiz,Dinner,Luca,70,,,\n2026-12-01,Ana Ruiz,Parking,Luca,5,,,")
  decide(tab, 2, "Reject", note: "No receipt")
  expect doubts_on(tab, 1) == ["No doubts"]
  decide(tab, 2, "Reopen")
  take_off(tab, 1, "22", "Alcohol")
  expect doubts_on(tab, 2) == ["Refused before"]
  decide(tab, 2, "Approve")
  expect totals(tab) == ["$75.00", "$53.00", "$22.00", "$0.00"]

  start_next_month(tab, "2026-12-01,Ana Ruiz,Drinks,Luca,22,,,Wine")
  expect evidence_on(tab, 3) == ["Refused before", "#1 Luca", "$22.00 taken off: Alcohol."]
}

test "a guest is a person in common, and a stay's day is its first night" {
  set_time_limit(120s)
  tab = open_with("""
    2026-12-01,Ana Ruiz,Dinner,Luca,160,Ben Okafor,,
    2026-12-01,Ben Okafor,Parking,Luca,5,,,
    2026-12-07,Cy Dale,Hotel,Inn,330,,2,
    2026-12-07,Cy Dale,Other,Inn,30,,,Minibar
    2026-12-08,Cy Dale,Other,Inn,12,,,Laundry
    """)
  decide(tab, 1, "Trim to $150.00")
  take_off(tab, 3, "30", "Minibar")
  expect evidence_on(tab, 2) == [
    "Refused before",
    "#1 Luca",
    "$10.00 over the $75.00 daily meal limit for Ana Ruiz and Ben Okafor.",
  ]
  expect evidence_on(tab, 4) == ["Refused before", "#3 Inn", "$30.00 taken off: Minibar."]
  tab.click("Approve all")
  expect totals(tab) == ["$537.00", "$462.00", "$40.00", "$35.00"]
}
