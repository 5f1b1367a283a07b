// Loading lines once a month has been closed.
import test_tabs { css }
import ../steps {
  add_rows, begin_closing, close_month, decide, doubts_on, heading, open_with, paste_rows,
  replace_month, set_limit, start_month, start_next_month, take_off, totals,
}
import ./november

with test_tabs

test "the lines that closed months have are skipped, and counted apart" {
  set_time_limit(120s)
  tab = november.closed()
  paste_rows(tab, november.rows)
  expect tab.is_visible("Closed months already have 4 of these.")
  expect tab.is_visible("This month already has 1 of these.") and tab.is_disabled("Add 0 lines")
  tab.click("Cancel")
  replace_month(tab, november.rows)
  expect totals(tab) == ["$95.00", "$0.00", "$0.00", "$95.00"]
}

test "a closed month's claimants and spellings still count, and its guests aren't matched later" {
  set_time_limit(120s)
  tab = november.closed()
  add_rows(tab, "2026-12-08,ana ruiz,Dinner,Fork,140,Cy,,")
  expect doubts_on(tab, 6) == ["No doubts"]
  expect tab.texts(css(".receipt dd")) == ["Ana Ruiz", "Ana Ruiz, Cy Dale"]

  add_rows(tab, "2026-12-09,Ana Ruiz,Dinner,Luca,60,Dee,,")
  tab.click("Approve all")
  expect begin_closing(tab) == "December 2026"
  tab.click("Close it")
  add_rows(tab, "2026-12-09,Dee Park,Lunch,Deli,70,,,")
  expect doubts_on(tab, 8) == ["No doubts"]
  for button in ["Past months", "December 2026", "#7 Luca"] { tab.click(button) }
  expect tab.texts(css(".receipt dd")) == ["Ana Ruiz", "Ana Ruiz, Dee"]
}

test "replacing the month keeps the closed ones, and what was carried over is pending again" {
  set_time_limit(120s)
  tab = november.closed()
  add_rows(tab, "2026-12-02,Cy Dale,Books,Page One,30,,,")
  decide(tab, 6, "Ask", note: "Which book?")
  decide(tab, 6, "Approve")
  decide(tab, 3, "Trim to $75.00")
  replace_month(tab, "2026-12-09,Ben Okafor,Taxi,Cabs,20,,,")
  expect totals(tab) == ["$115.00", "$0.00", "$0.00", "$115.00"]
  expect tab.texts(css(".piles h2, .stub .muted"))
    == ["No doubts · 1", "#6 Ben Okafor", "Waiting for an answer · 1", "#3 Ana Ruiz"]
  for button in ["Past months", "November 2026"] { tab.click(button) }
  expect totals(tab) == ["$665.00", "$595.00", "$70.00", "$0.00"]
}

test "an empty month's first file is numbered on, and checked against the closed nights" {
  set_time_limit(120s)
  stay = "2026-11-29,Ana Ruiz,Hotel,Harbor Inn,570,,3,"
  tab = open_with(stay)
  decide(tab, 1, "Approve")
  close_month(tab)
  paste_rows(tab, stay)
  expect tab.is_disabled("Start reviewing")
  tab.click("Cancel")

  start_month(tab, "2026-12-01,Ana Ruiz,Hotel,Larimer,300,,2,")
  expect doubts_on(tab, 2) == ["Same night"] and tab.is_visible("Trim to $160.00")
  expect tab.texts(css(".related .about b, .closed-in")) == ["#1 Harbor Inn", "November 2026"]
}

test "a bill that November refused is shown with its reason, and can still be paid" {
  set_time_limit(120s)
  tab = november.closed()
  add_rows(tab, "2026-11-27,Cy Dale,Taxi,Cabs,45,,,Receipt attached")
  expect doubts_on(tab, 6) == ["Refused before"]
  expect tab.texts(css(".related .about b, .closed-in, .reason"))
    == ["#4 Cabs", "November 2026", "No receipt"]
  expect tab.texts(css(".piles h2")) == ["Needs a look · 1", "Waiting for an answer · 1"]
  decide(tab, 6, "Approve")
  expect totals(tab) == ["$140.00", "$45.00", "$0.00", "$95.00"]
}

test "Start over warns, and then erases every month and keeps the limits" {
  set_time_limit(120s)
  tab = november.closed()
  set_limit(tab, "Hotels", "150")
  tab.click(each("Load lines", "Past months"))
  saved = tab.stored(:local, "month")
  for button in ["Start over", "Keep them"] { tab.click(button) }
  expect tab.stored(:local, "month") == saved

  for button in ["Start over", "Erase"] { tab.click(button) }
  expect tab.is_visible("Try a sample month") and not tab.is_visible("Past months")
  for button in ["Undo", "Past months", "November 2026", "Redo"] { tab.click(button) }

  start_month(tab, "2026-11-30,Ana Ruiz,Hotel,Inn,160,,,")
  expect heading(tab) == "Claim #1 · Hotel" and tab.is_visible("Trim to $150.00")
  expect not tab.is_visible("Past months")
}

test "matching a guest doesn't spare the rest of a meal the reason that a closed payment calls for" {
  set_time_limit(120s)
  tab = open_with("2026-11-30,Ana Ruiz,Dinner,Luca,150,Dee,,")
  decide(tab, 1, "Approve")
  start_next_month(tab, "2026-11-30,Ben Okafor,Lunch,Fork,300,Dee;Dee Park,,")
  for has_arrived in [false, true] {
    if has_arrived { add_rows(tab, "2026-12-02,Dee Park,Taxi,Cabs,20,,,") }
    take_off(tab, 2, "210", "Alcohol")
    expect totals(tab)[1] == "$0.00"
    expect tab.has_text(css("dialog [role=alert]"), "The rest goes over a limit.")
    tab.click("Cancel")
  }
}
