import csv
import test_tabs { css }
import ../steps { decide, heading, open_sample, open_with, totals }

with test_tabs

test "a whole month ends in a list with a reason for every cut" {
  set_time_limit(120s)
  tab = open_sample()
  tab.click("Approve all")
  for number in [1, 3, 5, 6, 13, 20] { decide(tab, number, "Approve") }
  decide(tab, 2, "Reject as a duplicate")
  decide(tab, 4, "Trim to $111.00")
  decide(tab, 7, "Trim to $78.36")
  decide(tab, 9, "Approve", note: "Nothing else was free.")
  decide(tab, 14, "Reject", note: "Use a purchase order.")
  decide(tab, 17, "Trim to $75.00")
  decide(tab, 21, "Trim to $156.00")
  expect tab.is_visible("Every claim is decided.")
  expect tab.is_visible("You’ve approved $3,714.33 and refused $877.45.")

  tab.click("See the repayment list")
  expect totals(tab) == ["$4,591.78", "$3,714.33", "$877.45", "$0.00"]
  expect tab.texts(css(".statement h3, .due b")) == [
    "Ana Ruiz", "$1,161.25", "Ben Okafor", "$540.10", "Marek Novak", "$790.32", "Priya Nair",
    "$486.10", "Sofia Lindqvist", "$736.56",
  ]
  expect tab.texts(css(".statement small"))[1]
    == "$1,183.10 claimed · $643.00 refused · $0.00 pending"
  expect tab.texts(css(".cut .amounts > *"))[..4] == ["$171.00", "$156.00", "$248.00", "$0.00"]
  expect tab.texts(css(".cut .remark")) == [
    "$15.00 over the $75.00 daily meal limit for Ana Ruiz, Ben Okafor and Grace Wu, counting claims already approved.",
    "The same bill as claim #1 from Ana Ruiz.",
    "Use a purchase order.",
    "$163.50 over the $500.00 single purchase limit, counting claims already approved.",
    "$18.65 over the $75.00 daily meal limit for Priya Nair, counting claims already approved.",
    "$37.30 over the $75.00 daily meal limit.",
  ]
  expect tab.count(css(".alert")) == 0

  tab.click("Totals only")
  tab.click("Download with reasons")
  expect tab.downloads().map(file => file.name)
    == ["payments-2026-12-18.csv", "repayment-list-2026-12-18.csv"]
  expect tab.downloads()[0].text().contains("Ben Okafor,USD,1183.10,540.10,643.00,0.00")
  expect tab.downloads()[1].text().contains("Allowed: Nothing else was free.")
}

test "an unfinished list says so, and leads back to each claim" {
  tab = open_sample()
  tab.click("Approve all")
  tab.click("Repayment")
  expect tab.texts(css(".alert"))
    == ["This isn’t final, with 13 claims for $2,997.96 still pending."]
  tab.click("#9 Grand Union Hotel")
  expect heading(tab) == "Claim #9 · Hotel"
}

test "each button downloads its whole file, marked as UTF-8" {
  tab = open_with("""
    2026-12-01,Zoë Li,Dinner,Luca,80.05,
    2026-12-02,"Ruiz, Ana",Equipment,Depot,"1,200.00",
    2026-12-03,Zoë Li,Taxi,Cabs,9.00,
    2026-12-04,"Ruiz, Ana",Taxi,Cabs,7.50,
    """)
  decide(tab, 1, "Trim to $75.00")
  decide(tab, 2, "Approve", note: "Agreed")
  decide(tab, 3, "Reject", note: `A "private" trip`)
  tab.click("Repayment")
  tab.click("Totals only")
  tab.click("Download with reasons")

  files = tab.downloads().map(file => file.body.utf8_lossy())
  expect files.all(file => file.starts_with("\u{feff}"))
  expect csv.rows(files[0], ',').map(row => row.join("|")) == [
    "claimant|currency|claimed|repay|refused|pending",
    "Zoë Li|USD|89.05|75.00|14.05|0.00",
    "Ruiz, Ana|USD|1207.50|1200.00|0.00|7.50",
  ]
  expect csv.rows(files[1], ',').map(row => row.join("|")) == [
    "claimant|claim|date|merchant|currency|claimed|repay|refused|pending|reason",
    "Zoë Li|#1|2026-12-01|Luca|USD|80.05|75.00|5.05|0.00|$5.05 over the $75.00 daily meal limit.",
    `Zoë Li|#3|2026-12-03|Cabs|USD|9.00|0.00|9.00|0.00|A "private" trip`,
    "Ruiz, Ana|#2|2026-12-02|Depot|USD|1200.00|1200.00|0.00|0.00|$700.00 over the $500.00 single purchase limit. Allowed: Agreed",
    "Ruiz, Ana|#4|2026-12-04|Cabs|USD|7.50|0.00|0.00|7.50|Not decided yet.",
  ]
}

test "Li Na isn't repaid Lina's money" {
  tab = open_with("""
    2026-12-01,Li Na,Taxi,Cabs,40,
    2026-12-09,Lina,Lunch,Fork,25,
    2026-12-10,LI-NA,Books,Page One,10,
    """)
  tab.click("Approve all")
  tab.click("Repayment")
  expect tab.texts(css(".statement h3, .due b")) == ["Li Na", "$50.00", "Lina", "$25.00"]
}
