import test_tabs { css }
import ../steps { add_rows, decide, doubts_on, open_claim, open_sample, open_with, totals }

with test_tabs

test "a guest who's added takes one share, however their name is typed" {
  tab = open_sample()
  open_claim(tab, 17)
  tab.click("Correct the guests")
  tab.paste("Guests", "ben okafor, BEN OKAFOR, sofia lindqvist,")
  tab.click("Save guests")
  expect tab.texts(css(".gauge b")) == ["Sofia Lindqvist", "Ben Okafor"]
  expect tab.texts(css(".gauge li")) == ["This claim: $56.15 pending", "This claim: $56.15 pending"]
  tab.click("Approve")
  expect tab.is_visible("$112.30 to repay") and not tab.is_visible("Correct the guests")
}

test "a guests cell that names nobody leaves one diner" {
  guests = each("N/A", "none", "Self", "-", "0", "3")
  tab = open_with("2026-12-01,Ana Ruiz,Dinner,Luca,140,{guests}")
  expect tab.texts(css(".gauge b")) == ["Ana Ruiz"]
  expect tab.texts(css(".piles h2, .doubt h3")) == ["Over the limit", "Needs a look · 1"]
  expect tab.is_visible("Trim to $75.00")
}

test "a claimant who lists themselves as me has one share" {
  tab = open_with("2026-12-01,Ana Ruiz,Dinner,Luca,140,me; Ben Okafor")
  expect tab.texts(css(".gauge b")) == ["Ana Ruiz", "Ben Okafor"]
  expect tab.texts(css(".gauge li")) == List.filled(2, Text("This claim: $70.00 pending"))
  expect doubts_on(tab, 1) == ["Check the guests"]
  expect tab.has_text(css(".doubt p"), "“Ben Okafor” isn’t a claimant")
}

test "a comma in brackets doesn't make another guest" {
  tab = open_with(`2026-12-06,Ana Ruiz,Dinner,Luca,210,"Tom Hale (CFO, Northwind)"`)
  expect tab.texts(css(".gauge b")) == ["Ana Ruiz", "Tom Hale (CFO, Northwind)"]
  expect tab.texts(css(".gauge li")) == List.filled(2, Text("This claim: $105.00 pending"))
  expect tab.is_visible("Trim to $150.00")
}

test "a claimant who lists themselves as the host has one share" {
  tab = open_with("2026-12-01,Ana Ruiz,Dinner,Luca,140,Ana Ruiz (host)")
  expect tab.texts(css(".gauge b")) == ["Ana Ruiz"] and tab.is_visible("Trim to $75.00")
}

test "a dinner is caught twice although each guest has a department in brackets" {
  tab = open_with("""
    2026-12-01,Ana Ruiz,Dinner,Luca,140,Ben Okafor (Sales)
    2026-12-01,Ben Okafor,Dinner,Luca,140,Ana Ruiz (Design)
    """)
  expect tab.texts(css(".stub .danger")) == ["Claimed twice?", "Claimed twice?"]
}

test "a full stop after one Ben doesn't hide him at every other meal" {
  tab = open_with("""
    2026-12-01,Ana Ruiz,Lunch,Deli,30,Cy and Ben.
    2026-12-08,Ana Ruiz,Dinner,Luca,140,Ben
    2026-12-08,Ben Okafor,Lunch,Fork,70,
    """)
  expect tab.texts(css(".stub .warning")) == ["Adds up", "Adds up"]
}

test "a word for nobody is no diner with a full stop or brackets after it" {
  guests = each("None.", "N/A (alone)", "me (host)")
  tab = open_with("2026-12-01,Ana Ruiz,Dinner,Luca,140,{guests}")
  expect tab.texts(css(".gauge b")) == ["Ana Ruiz"] and tab.is_visible("Trim to $75.00")
}

test "guests in capitals are each a diner" {
  tab = open_with("2026-12-01,Ana Ruiz,Dinner,Luca,90,BEN AND CY")
  expect tab.texts(css(".gauge b")) == ["Ana Ruiz", "BEN", "CY"]
}

test "typing that nobody else was there adds no diner" {
  tab = open_with("2026-12-01,Ana Ruiz,Dinner,Luca,140,")
  tab.click("Correct the guests")
  tab.type("Guests", "nobody")
  tab.click("Save guests")
  expect tab.texts(css(".gauge b")) == ["Ana Ruiz"] and tab.is_visible("Trim to $75.00")
}

test "a list of guests has the same diners whether it's loaded, typed or pasted" {
  set_time_limit(120s)
  guests = each("N/A", "me; Tom", "3", "Tom and Cy", "Tom & Cy, Dee", "Tom (CFO, Northwind); Cy")
  tab = open_with("""
    2026-12-01,Ana Ruiz,Dinner,Luca,140,"{guests}"
    2026-12-09,Ana Ruiz,Dinner,Luca,140,
    """)
  open_claim(tab, 1)
  loaded = tab.texts(css(".gauge b"))

  open_claim(tab, 2)
  tab.click("Correct the guests")
  if each(true, false) { tab.type("Guests", guests) } else { tab.paste("Guests", guests) }
  tab.click("Save guests")
  expect tab.texts(css(".gauge b")) == loaded
}

test "names with commas are kept whole when another guest is added" {
  tab = open_with(`2026-12-01,"Ruiz, Ana",Dinner,Luca,140,"Li, Cy; Tom (CFO, Acme)"`)
  tab.click("Correct the guests")
  tab.type("Guests", "Dee")
  tab.click("Save guests")
  expect tab.texts(css(".gauge b")) == ["Ruiz, Ana", "Li, Cy", "Tom (CFO, Acme)", "Dee"]
}

test "Approve all leaves a meal that only fits thanks to guests whom nobody knows" {
  set_time_limit(120s)
  tab = open_with("""
    2026-12-01,Ana Ruiz,Dinner,Luca,350,"Okafor, Ben; Li, Cy"
    2026-12-03,Ana Ruiz,Dinner,Fork,140,just me
    2026-12-05,Ana Ruiz,Dinner,Oak,75,Tom Hale
    """)
  tab.click("Approve all")
  expect totals(tab)[1] == "$75.00"
  for number in [1, 2] { expect doubts_on(tab, number) == ["Check the guests"] }
  expect doubts_on(tab, 3) == ["No doubts"]
  open_claim(tab, 1)
  expect tab.has_text(css(".doubt p"), "“Okafor”, “Ben”, “Li” and “Cy” aren’t claimants")

  decide(tab, 1, "Approve")
  expect totals(tab)[1] == "$425.00" and doubts_on(tab, 1) == ["No doubts"]

  open_claim(tab, 2)
  tab.click("Correct the guests")
  tab.click("Remove: just me")
  tab.click("Save guests")
  expect doubts_on(tab, 2) == ["Over the limit"] and tab.is_visible("Trim to $75.00")
}

test "meals with outside guests are added up, and one without any is left alone" {
  tab = open_with("""
    2026-12-01,Ana Ruiz,Lunch,Fork,60,Tom Hale
    2026-12-01,Ana Ruiz,Dinner,Luca,70,Grace Wu
    2026-12-01,Ana Ruiz,Coffee,Bean,5,
    """)
  for number in [1, 2] { expect doubts_on(tab, number) == ["Check the guests"] }
  expect tab.texts(css(".related .about b")) == ["#1 Fork", "#3 Bean"]
  expect doubts_on(tab, 3) == ["No doubts"]
  expect tab.texts(css(".gauge li"))
    == ["This claim: $5.00 pending", "#2: $35.00 pending", "#1: $30.00 pending"]
  decide(tab, 1, "Reject", note: "Not for work")
  expect doubts_on(tab, 2) == ["No doubts"]
}

test "a guest is named as a doubt until they have a claim of their own" {
  tab = open_with("2026-12-01,Ana Ruiz,Dinner,Luca,140,Ben Okafor")
  expect doubts_on(tab, 1) == ["Check the guests"] and tab.has_text(css(".doubt p"), "Ben Okafor")
  add_rows(tab, "2026-12-08,Ben Okafor,Taxi,Cabs,20,")
  expect tab.texts(css(".piles h2")) == ["No doubts · 2"]
}

test "a guest called Li Na isn't taken for Lina Berg" {
  tab = open_with("""
    2026-12-01,Ana Ruiz,Dinner,Luca,60,Li Na
    2026-12-01,Lina Berg,Lunch,Fork,70,
    """)
  expect doubts_on(tab, 1) == ["No doubts"] and tab.texts(css(".gauge b")) == ["Ana Ruiz", "Li Na"]
  expect doubts_on(tab, 2) == ["No doubts"]
  expect tab.texts(css(".gauge li")) == ["This claim: $70.00 pending"]
}

test "a claimant whose file comes later keeps his own spelling, and his dinner is caught" {
  set_time_limit(120s)
  tab = open_with("""
    2026-12-01,Ana Ruiz,Lunch,Deli,30,{each("ben.okafor", "- Ben Okafor")}
    2026-12-08,Ana Ruiz,Dinner,Luca,70,Ben
    """)
  decide(tab, 1, "Approve")
  add_rows(tab, "2026-12-08,Ben Okafor,Dinner,Luca,70,")
  for number in [2, 3] { expect doubts_on(tab, number) == ["Claimed twice?"] }
  expect not tab.screen().contains("back to the queue")
  open_claim(tab, 1)
  expect tab.texts(css(".stamp, .gauge p > *"))
    == ["Approved", "Ana Ruiz", "$60.00 left", "Ben Okafor", "$60.00 left"]

  for button in ["Repayment", "Totals only"] { tab.click(button) }
  expect tab.texts(css(".statement h3")) == ["Ana Ruiz", "Ben Okafor"]
  expect tab.downloads()[0].text().lines()[2] == "Ben Okafor,USD,70.00,0.00,0.00,70.00"
}
