import csv
import test_tabs { BrowserTab, css }
import ../steps {
  add_rows, begin_closing, close_month, decide, doubts_on, heading, open_claim, set_limit, totals,
}
import ./november

with test_tabs

fn open_month(tab: BrowserTab, name: Str) {
  tab.click("Past months")
  tab.click(name)
}

fn download_both(tab: BrowserTab) -> List<Text> {
  tab.click("Totals only")
  tab.click("Download with reasons")
  files = tab.downloads()
  files[files.size - 2..].map(file => file.body.utf8_lossy())
}

test "a closed month has its own totals, list and downloads" {
  set_time_limit(120s)
  tab = november.closed()
  open_month(tab, "November 2026")
  expect totals(tab) == ["$665.00", "$595.00", "$70.00", "$0.00"]
  expect tab.is_visible("Repayment list: November 2026") and tab.is_visible("Print")
  expect tab.texts(css(".statement li button")) == ["#1 Luca", "#2 Depot", "#4 Cabs", "#5 Elm"]
  expect not tab.is_visible("Close the month")

  files = download_both(tab)
  expect tab.downloads().map(file => file.name)
    == ["payments-November 2026.csv", "repayment-list-November 2026.csv"]
  expect csv.rows(files[0], ',')[1..].map(row => row.join(",")) == [
    "Ana Ruiz,USD,120.00,120.00,0.00,0.00",
    "Ben Okafor,USD,400.00,400.00,0.00,0.00",
    "Cy Dale,USD,145.00,75.00,70.00,0.00",
  ]
  expect csv.rows(files[1], ',')[1..].map(row => row.join(",")) == [
    "Ana Ruiz,#1,2026-11-30,Luca,USD,120.00,120.00,0.00,0.00,",
    "Ben Okafor,#2,2026-11-30,Depot,USD,400.00,400.00,0.00,0.00,",
    "Cy Dale,#4,2026-11-27,Cabs,USD,45.00,0.00,45.00,0.00,No receipt",
    "Cy Dale,#5,2026-11-29,Elm,USD,100.00,75.00,25.00,0.00,$25.00 over the $75.00 daily meal limit.",
  ]
}

test "a closed claim can be read, and no button or key changes it" {
  set_time_limit(120s)
  tab = november.closed()
  open_claim(tab, 3)
  tab.type("Their answer", "Northwind")
  tab.click("Save answer")
  decide(tab, 3, "Trim to $75.00")
  close_month(tab)
  set_limit(tab, "Meals", "90")
  saved = tab.stored(:local, "month")

  open_month(tab, "November 2026 (2)")
  tab.click("#3 Oak")
  expect heading(tab) == "Claim #3 · Meal"
  expect tab.texts(css(".questions p, .decided > *")) == [
    "You asked: Which client?",
    "Ana Ruiz: Northwind",
    "$75.00 to repay, $20.00 refused",
    "$20.00 over the $75.00 daily meal limit.",
    "It closed with November 2026 (2), so it can’t be changed.",
  ]
  expect tab.count(css("article button")) == 0
  for key in ["a", "t", "r"] { tab.press(key) }
  expect tab.stored(:local, "month") == saved
}

test "a dinner that November paid is only paid again with the tick and a reason" {
  set_time_limit(120s)
  tab = november.closed()
  add_rows(tab, "2026-11-30,Ben Okafor,Dinner,Luca,120,Ana Ruiz,,")
  expect doubts_on(tab, 6) == ["Claimed twice?"]
  expect tab.texts(css(".related .about b, .closed-in")) == ["#1 Luca", "November 2026"]

  (is_ticked, reason) = each((false, "Two cards"), (true, ""), (true, "Two cards"))
  if is_ticked { tab.click("It’s a separate bill") }
  decide(tab, 6, "Approve", note: reason)
  expect totals(tab)[1] == if is_ticked and reason != "" { "$120.00" } else { "$0.00" }
}

test "a duplicate names a closed claim, and the newest month is listed first" {
  set_time_limit(120s)
  tab = november.closed()
  add_rows(tab, "2026-11-30,Ben Okafor,Dinner,Luca,120,Ana Ruiz,,")
  decide(tab, 6, "Reject as a duplicate")
  decide(tab, 3, "Trim to $75.00")
  expect begin_closing(tab) == "November 2026 (2)"
  tab.type("Name", "Late claims")
  tab.click("Close it")

  tab.click("See past months")
  expect tab.texts(css("tbody tr > *")) == [
    "Late claims", "2", "$215.00", "$75.00", "$140.00",
    "November 2026", "4", "$665.00", "$595.00", "$70.00",
  ]
  tab.click("Late claims")
  expect tab.texts(css(".remark"))[1] == "The same bill as claim #1 from Ana Ruiz."

  // Undo takes away the month that's being read.
  tab.click("Undo")
  expect tab.texts(css("tbody .link")) == ["November 2026"]
}

test "what November paid counts in a purchase's group and a diner's day" {
  set_time_limit(120s)
  tab = november.closed()
  add_rows(tab, "2026-12-01,Ben Okafor,Kit,Depot,300,,,\n2026-11-30,Ben Okafor,Lunch,Fork,25,,,")
  expect doubts_on(tab, 6) == ["Split purchase?"]
  expect tab.texts(css(".related .about b")) == ["#2 Depot"]
  decide(tab, 6, "Trim to $100.00")
  expect doubts_on(tab, 7) == ["Adds up"]
  expect tab.texts(css(".related .about b")) == ["#1 Luca"]
  tab.click(css(".related"))
  expect heading(tab) == "Claim #1 · Meal"
  tab.click("Review")
  decide(tab, 7, "Trim to $15.00")

  expect totals(tab) == ["$420.00", "$115.00", "$210.00", "$95.00"]
  tab.click("Repayment")
  expect tab.texts(css(".statement h3, .due b")) == ["Ana Ruiz", "$0.00", "Ben Okafor", "$115.00"]
  tab.click("All claims")
  expect tab.texts(css("tbody .link")) == ["#3 Oak", "#6 Depot", "#7 Fork"]
  tab.click("Allowances")
  expect tab.texts(css("thead th")) == ["Person", "Nov 20", "Nov 30"]
  expect tab.texts(css(".day .balance")) == ["$75.00 left", "$0.00 left"]
}

test "a new limit holds open claims, whatever their dates, and leaves November as it was" {
  set_time_limit(120s)
  tab = november.closed()
  open_month(tab, "November 2026")
  files = download_both(tab)

  set_limit(tab, "Meals", "90")
  expect tab.texts(css(".remark")) == ["No receipt", "$25.00 over the $75.00 daily meal limit."]
  add_rows(tab, "2026-11-29,Cy Dale,Lunch,Fork,20,,,")
  open_claim(tab, 6)
  expect tab.is_visible("Trim to $15.00")
  set_limit(tab, "Meals", "50")
  expect tab.is_visible("Trim to $0.00")

  tab.reload()
  open_month(tab, "November 2026")
  expect download_both(tab) == files
}

test "every part of Past months fits a phone" {
  set_time_limit(120s)
  tab = november.decided()
  tab.resize(360, 640)
  name = "Nov/Dec{"ember".repeat(20)}"
  _ = begin_closing(tab)
  tab.type("Name", name)
  for button in ["Close it", "Past months", name, "#5 Elm", name, "All past months"] {
    expect not tab.overflows_horizontally(css("html"))
    tab.click(button)
  }

  expect not tab.overflows_horizontally(css(".screens"))
}
