import json
import test_tabs { BrowserTab, css, open_tab }
import ../rules/books { Books }
import ../steps { decide, open_claim, open_sample, open_with, paste_rows, totals }

with test_tabs

test "a dropped file is summed up before it's loaded" {
  set_time_limit(120s)
  tab = open_tab("/")
  tab.click("Load your expenses")
  tab.add_file("sheet.xlsx", "application/zip", [0xff, 0xfe])
  tab.drop_files(css(".drop-zone"), ["sheet.xlsx"])
  expect tab.has_text(css(".alert"), "That file isn’t text.") and tab.is_disabled("Start reviewing")

  tab.add_file("december.csv", "text/csv", sample.text().bytes)
  tab.drop_files(css(".drop-zone"), ["december.csv"])
  expect tab.texts(css(".found > *")) == [
    "24 lines for $4,591.78",
    "Dec 1, 2026 to Dec 18, 2026 · Meals: 13 · Hotels: 3 · Purchases: 8",
  ]
  tab.click("Start reviewing")
  expect totals(tab)[0] == "$4,591.78"
}

test "a late line joins the month's decisions, and a bad one is named" {
  tab = open_sample()
  decide(tab, 19, "Approve")
  paste_rows(tab, "14/12/2026,ANA RUIZ,lunch,Cart,20\n14/12/2026,Ben,lunch,Cart,free")
  tab.type("Order of dates", "Month first, as in 12/31/2026")
  expect tab.is_visible("Nothing could be read")
  tab.type("Order of dates", "Day first, as in 31/12/2026")
  expect tab.texts(css(".problems > *"))
    == ["1 line will be left out", "Line 3: “free” isn’t an amount above zero in USD."]
  tab.click("Add 1 line")
  decide(tab, 25, "Trim to $16.75")
  expect totals(tab) == ["$4,611.78", "$75.00", "$3.25", "$4,533.53"]
}

test "the same file can't be added twice" {
  tab = open_sample()
  tab.click("Load lines")
  tab.paste("Or paste rows from a spreadsheet", sample.text())
  expect tab.is_visible("This month already has 24 of these.") and tab.is_disabled("Add 0 lines")
}

test "a new month is asked about first, and inherits no decision or note" {
  tab = open_sample()
  decide(tab, 2, "Approve")
  open_claim(tab, 1)
  tab.type("Reason or question", "Old note")
  paste_rows(tab, "2027-01-04,Ana,taxi,Cab,20\n2027-01-05,Ben,taxi,Cab,30")
  tab.click("Replace this month")
  tab.click("Keep it")
  tab.click("Replace this month")
  tab.click("Replace")
  expect totals(tab) == ["$50.00", "$0.00", "$0.00", "$50.00"]
  expect tab.value("Reason or question") == ""
  tab.click("Undo")
  expect totals(tab)[1] == "$248.00"
}

test "a guest whose own file comes later is one person, and his meal is looked at again" {
  set_time_limit(120s)
  tab = open_with("2026-12-01,Ana Ruiz,Dinner,Luca,140,Ben")
  decide(tab, 1, "Approve")
  paste_rows(tab, "2026-12-01,Ben Okafor,Lunch,Fork,70,")
  tab.click("Add 1 line")
  expect totals(tab) == ["$210.00", "$0.00", "$0.00", "$210.00"]
  expect tab.is_visible("A guest was matched to a new claimant, so 1 claim went back to the queue.")
  expect tab.texts(css(".stub .warning")) == ["Adds up", "Adds up"]
  tab.click("Allowances")
  expect tab.texts(css("tbody tr > :first-child")) == ["Ana Ruiz", "Ben Okafor"]

  tab.click("Review")
  decide(tab, 1, "Approve")
  decide(tab, 2, "Trim to $5.00")
  expect totals(tab) == ["$210.00", "$145.00", "$65.00", "$0.00"]
}

test "a guest isn't matched when two claimants of that name come together" {
  tab = open_with("2026-12-01,Ana Ruiz,Dinner,Luca,140,Ben")
  decide(tab, 1, "Approve")
  paste_rows(tab, "2026-12-01,Ben Okafor,Lunch,Fork,70,\n2026-12-02,Ben Stone,Lunch,Fork,20,")
  tab.click("Add 2 lines")
  expect tab.texts(css(".piles h2")) == ["No doubts · 2", "Decided · 1"]
  expect not tab.screen().contains("back to the queue")
  open_claim(tab, 1)
  expect tab.texts(css(".stamp, .gauge b")) == ["Approved", "Ana Ruiz", "Ben"]
}

test "supper is a meal and a motel is a hotel, as the preview shows" {
  tab = open_tab("/")
  paste_rows(tab, """
    2026-12-06,Ana Ruiz,Supper,Luca,300,
    2026-12-07,Ana Ruiz,Motel,Six,450,
    2026-12-08,Ana Ruiz,Subsistence,Fork,90,
    """)
  previewed = tab.texts(css(".categories li"))
  tab.click("Start reviewing")
  expect tab.texts(css(".pile-clear .stub b")) == ["Fork"]
  expect tab.is_visible("Trim to $75.00")
  open_claim(tab, 2)
  expect tab.is_visible("Trim to $200.00")
  expect previewed == [
    "Supper: $75.00 daily meal limit",
    "Motel: $200.00 nightly hotel limit",
    "Subsistence: $500.00 single purchase limit",
  ]
}

// Known or not, a category is never held to a limit that the manager wasn't shown.
test "the preview lists each category once, with the limit that its lines are then held to" {
  set_time_limit(120s)
  tab = open_tab("/")
  tab.click("Limits")
  for (field, limit) in [("Meals", "11"), ("Hotels", "22"), ("Single purchases", "33")] {
    tab.type(field, limit)
  }

  tab.click("Save limits")
  written: List<Text> = ["Lunch", "LUNCH", "Per diem", "B&B", "Hôtel", "Hotel brunch", "宿泊"]
  rows = (written + written).map(category => "2026-12-01,Ana,{category},Shop,900,")
  paste_rows(tab, rows.join("\n") + "\n2026-12-01,Ana,Refund,Shop,-5,")
  previewed = tab.texts(css(".categories li"))
  expect previewed.size == written.size

  tab.click("Start reviewing")
  for at, category in written {
    open_claim(tab, at + 1)
    limit = tab.texts(css(".buttons .primary"))[0].replace("Trim to ", "")
    expect previewed[at].starts_with("{category}: {limit} ")
  }
}

test "a supper that an earlier version loaded as a purchase isn't added again as a meal" {
  tab = open_tab("/")
  line =
    `{"date":"2026-12-06","claimant":"Ana","category":"purchase","merchant":"Luca","amount":6000}`
  tab.store(:local, "month", `{"expenses":[` + line + "]}")
  paste_rows(tab, "2026-12-06,Ana,Supper,Luca,60,\n2026-12-07,Ana,Supper,Luca,50,")
  expect tab.is_visible("This month already has 1 of these.")
  tab.click("Add 1 line")
  expect totals(tab)[0] == "$110.00"
}

test "a file that an earlier version loaded adds nothing, whatever its categories" {
  set_time_limit(120s)
  words = ["Supper", "brunch", "MOTEL", "Lunch", "Hotel", "Taxi"]
  var file = "date,claimant,category,merchant,amount,guests,nights"
  for one in words {
    for other in words {
      file += "\n2026-12-06,Ana,{one} {other},Inn,{file.size},Ben,2"
    }
  }

  // That version made nothing of these three words.
  as_seen = file.replace("Supper", "x").replace("brunch", "x").replace("MOTEL", "x")
  tab = open_tab("/")
  tab.store(:local, "month", json.encode(Books {
    expenses: read_sheet(as_seen, :dollar, :day_first).expenses,
  }))

  tab.click("Load lines")
  tab.paste("Or paste rows from a spreadsheet", file)
  expect tab.texts(css(".loader footer .primary")) == ["Add 0 lines"]
  expect tab.is_visible("This month already has 36 of these.")
}

fn preview_with(currency_heading: Str) -> BrowserTab {
  tab = open_tab("/")
  tab.click("Load lines")
  tab.paste(
    "Or paste rows from a spreadsheet",
    """
      date,claimant,category,merchant,amount,Guest,{currency_heading},Cost center
      2026-12-01,Ana Ruiz,Dinner,Luca,60,Ben Okafor,USD,4100
      2026-12-02,Ana Ruiz,Taxi,Cabs,40,,EUR,4100
      """,
  )
  tab
}

test "columns headed Guest and Currency code are read, so euros aren't repaid as dollars" {
  tab = preview_with("Currency code")
  expect tab.texts(css(".problems > *"))
    == ["1 line will be left out", "Line 3: “EUR” isn’t this month’s currency, USD."]
  expect tab.texts(css(".unread")) == ["The column “Cost center” isn’t read."]
  tab.click("Start reviewing")
  expect totals(tab)[0] == "$60.00" and tab.texts(css(".gauge b")) == ["Ana Ruiz", "Ben Okafor"]
}

test "the preview names the columns that it won't read, and still offers the lines" {
  set_time_limit(120s)
  tab = preview_with("Paid in")
  expect tab.texts(css(".unread")) == ["The columns “Paid in” and “Cost center” aren’t read."]
  expect tab.is_visible("2 lines for $100.00") and not tab.is_disabled("Start reviewing")
  tab.type("Or paste rows from a spreadsheet", sample.text())
  expect tab.is_visible("24 lines for $4,591.78") and tab.count(css(".unread")) == 0
}

test "ditto marks in the notes lose nobody's claim, from a file or pasted with tabs" {
  set_time_limit(120s)
  file = """
    date,claimant,category,merchant,amount,guests,nights,note
    2026-12-01,Ana Ruiz,Taxi,Cabs,10,,,Client visit
    2026-12-02,Ana Ruiz,Taxi,Cabs,20,,,"
    2026-12-03,Ben Okafor,Taxi,Cabs,40,,,"
    2026-12-04,Cy Dale,Taxi,Cabs,80,,,Airport
    """
  tab = open_tab("/")
  tab.click("Load lines")
  if each(true, false) {
    tab.add_file("december.csv", "text/csv", file.bytes)
    tab.drop_files(css(".drop-zone"), ["december.csv"])
  } else {
    tab.paste("Or paste rows from a spreadsheet", file.replace(",", "\t"))
  }

  expect tab.texts(css(".found b")) == ["4 lines for $150.00"]
  for button in ["Start reviewing", "Approve all", "Repayment"] { tab.click(button) }
  expect tab.texts(css(".statement h3, .due b"))
    == ["Ana Ruiz", "$30.00", "Ben Okafor", "$40.00", "Cy Dale", "$80.00"]
}

test "the preview names the first five lines that it leaves out, and counts the rest" {
  tab = open_tab("/")
  paste_rows(tab, """
    2026-12-01,Ana Ruiz,Taxi,Cabs,10,,,
    2026-12-32,Ana Ruiz,Taxi,Cabs,10,,,
    2026-12-02,,Taxi,Cabs,10,,,
    2026-12-03,Ana Ruiz,Taxi,Cabs,-10,,,
    2026-12-04,Ana Ruiz,Taxi,Cabs,€10,,,
    2026-12-05,Ana Ruiz,Hotel,Inn,10,,0,
    2026-12-06,Ana Ruiz,Taxi,,10,,,
    2026-12-07,Ana Ruiz,,Cabs,10,,,
    """)
  expect tab.texts(css(".found b, .problems > *")) == [
    "1 line for $10.00",
    "7 lines will be left out",
    "Line 3: “2026-12-32” isn’t a date.",
    "Line 4: the claimant is missing.",
    "Line 5: “-10” isn’t an amount above zero in USD.",
    "Line 6: “€10” isn’t an amount above zero in USD.",
    "Line 7: “0” isn’t from 1 to 366 nights.",
    "And 2 more.",
  ]

  tab.click("Start reviewing")
  decide(tab, 1, "Ask", note: "Which client?")
  tab.click("Next claim")
  expect tab.texts(css(".finished h2, .finished p")) == [
    "That’s all for now.",
    "You’ve approved $0.00 and refused $0.00. You’re waiting to hear about 1 claim.",
  ]
}

test "the example loads, but not two files at once, or one over 1 MB" {
  set_time_limit(120s)
  tab = open_tab("/")
  for button in ["Load lines", "Download an example"] { tab.click(button) }
  expect tab.downloads().map(file => file.name) == ["example-expenses.csv"]
  for name in ["one.csv", "two.csv"] { tab.add_file(name, "text/csv", tab.downloads()[0].body) }
  tab.add_file("large.csv", "text/csv", "x".repeat(1_000_001).bytes)

  tab.drop_files(css(".drop-zone"), ["one.csv", "two.csv"])
  expect tab.texts(css(".alert, .found b")) == ["Load one file at a time."]
  tab.drop_files(css(".drop-zone"), ["large.csv"])
  expect tab.texts(css(".alert, .found b")) == ["That file is over 1 MB."]
  tab.drop_files(css(".drop-zone"), ["one.csv"])
  expect tab.texts(css(".alert, .found b")) == ["24 lines for $4,591.78"]
}

// This and the next are among README.md's known limits.
test "a cell that goes on after its closing quote makes the whole file unreadable" {
  tab = open_tab("/")
  paste_rows(tab, """
    2026-12-01,Ana Ruiz,Taxi,Cabs,10,,,
    2026-12-02,Ana Ruiz,Books,Page One,30,,,"Dune" for the team
    """)
  expect tab.texts(css(".problems > *")) == [
    "Nothing could be read",
    "This isn’t valid CSV: there's text after a cell's closing quote, on line 3 (a quote inside a quoted cell has to be doubled).",
  ]
  expect tab.is_disabled("Start reviewing")
}

test "a note of two lines loses its first, if it comes before all that makes a claim" {
  tab = open_tab("/")
  tab.click("Load lines")
  tab.paste(
    "Or paste rows from a spreadsheet",
    """
      note,date,claimant,category,merchant,amount
      "To the airport,
      and back",2026-12-01,Ana Ruiz,Taxi,Cabs,10
      """,
  )
  expect tab.texts(css(".problems > *"))
    == ["1 line will be left out", "Line 2: the category is missing."]
  tab.click("Start reviewing")
  expect tab.texts(css(".receipt dd, .receipt .money")) == ["Ana Ruiz", `and back"`, "$10.00"]
}
