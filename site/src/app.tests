import test_tabs { css, open_tab, wait }
import ./steps { heading, open_claim, open_sample, totals }

with test_tabs

test "the sample month opens at its first doubtful claim, and outlasts a reload" {
  tab = open_sample()
  tab.reload()
  expect totals(tab) == ["$4,591.78", "$0.00", "$0.00", "$4,591.78"]
  expect tab.texts(css(".piles h2")) == ["Needs a look · 13", "No doubts · 11"]
  expect tab.texts(css("#stub-4 > *"))
    == ["Circuit Depot", "$274.50", "#4 Marek Novak", "Split purchase?"]
  expect heading(tab) == "Claim #1 · Meal"
  expect tab.texts(css(".receipt dd")) == [
    "Ana Ruiz",
    "Ana Ruiz, Ben Okafor, Priya Nair, Tom Hale",
    "Kickoff dinner with Tom from Northwind",
  ]

  open_claim(tab, 9)
  expect tab.is_visible("Thursday, December 3, 2026")
  expect tab.texts(css(".receipt dd, .receipt .money"))
    == ["Sofia Lindqvist", "2", "The Larimer was full", "$529.00"]
}

test "a claim is shown with the colleague's claim that lists the same guests" {
  tab = open_sample()
  expect tab.texts(css(".doubt h3, .doubt p")) == [
    "Claimed twice?",
    "Another claim with diners in common has the same day, place and amount.",
    "Check the guests",
    "“Tom Hale” isn’t a claimant this month. Shared among claimants alone, Ana Ruiz’s meals that day come to $165.34, which is $90.34 over the $75.00 daily meal limit.",
  ]
  expect tab.texts(css(".related b")) == ["#2 Trattoria Luca", "$248.00"]
  expect tab.is_visible("With Ana Ruiz, Priya Nair, and Tom Hale")
  expect tab.texts(css(".gauge li")) == List.filled(4, Text("This claim: $62.00 pending"))
  tab.click(css(".related"))
  expect heading(tab) == "Claim #2 · Meal"
}

test "small steps are added up, and drawn to scale against the limit" {
  tab = open_sample()
  open_claim(tab, 5)
  expect tab.texts(css(".doubt p")) == [
    "Priya Nair’s 3 meals that day come to $93.65, which is $18.65 over the $75.00 daily meal limit.",
  ]
  expect tab.texts(css(".gauge li"))
    == ["This claim: $18.40 pending", "#7: $48.50 pending", "#6: $26.75 pending"]

  // The whole bar is $93.75.
  expect tab.attribute(css(".part.is-this-claim"), "style") == "width: 19.6%;"
  expect tab.attribute(css(".overflow"), "style") == "left: 80%; right: 0.1%;"
  expect tab.attribute(css(".beyond"), "style") == "width: 20%;"
}

test "a split purchase is added up, and a stay is shown by the night" {
  tab = open_sample()
  open_claim(tab, 14)
  expect tab.texts(css(".doubt p")) == [
    "2 purchases at Inkwell Print come to $815.00, which is $315.00 over the $500.00 single purchase limit.",
  ]
  expect tab.texts(css(".gauge li")) == ["This claim: $395.00 pending", "#13: $420.00 pending"]
  open_claim(tab, 9)
  expect tab.texts(css(".doubt p"))
    == ["It comes to $264.50 a night, which is $64.50 over the $200.00 nightly hotel limit."]
  expect tab.texts(css(".gauge b")) == ["Night of Dec 3", "Night of Dec 4"]
}

test "every screen fits a phone, and the next claim starts in view" {
  set_time_limit(120s)
  tab = open_sample()
  tab.resize(360, 640)
  tab.click("Approve")
  wait(2s)
  expect heading(tab) == "Claim #2 · Meal"
  expect -1.0 <= tab.bounding_box(css(".receipt")).y < 400.0
  for screen in ["Review", "Allowances", "All claims", "Repayment"] {
    tab.click(screen)
    expect not tab.overflows_horizontally(css("html"))
  }
}

test "a saved approval that breaks a limit doesn't count, and a damaged save is reported" {
  tab = open_tab("/")
  line = `{"date":"2026-03-02","claimant":"Ana","category":"meal","merchant":"Luca","amount":9000}`
  tab.store(
    :local,
    "month",
    `{"decisions":[{"id":0,"verdict":"approve"}],"expenses":[` + line + "]}",
  )
  expect totals(tab) == ["$90.00", "$0.00", "$0.00", "$90.00"]
  tab.store(:local, "month", "nonsense")
  tab.reload()
  expect tab.has_text(css(".alert"), "can’t be read")
}

test "an earlier month keeps its lines, and an approval that's now ruled out stays in the queue" {
  tab = open_tab("/")
  tab.store(
    :local,
    "month",
    `{"expenses":[`
      + `{"date":"2026-12-01","claimant":"Ana","category":"purchase","merchant":"Depot","amount":24000},`
      + `{"date":"2026-12-03","claimant":"Ana","category":"purchase","merchant":"Depot","amount":24100},`
      + `{"date":"2026-12-04","claimant":"Ana","category":"purchase","merchant":"Depot","amount":24200},`
      + `{"date":"2026-12-01","claimant":"Ana","category":"meal","merchant":"Luca","amount":14000,"guests":["N/A"]}`
      + `],"decisions":[{"id":1,"verdict":"approve"},{"id":0,"verdict":"approve"},`
      + `{"id":2,"verdict":"approve"},{"id":3,"verdict":"approve"}]}`,
  )
  tab.reload()
  expect totals(tab) == ["$863.00", "$621.00", "$0.00", "$242.00"]
  open_claim(tab, 1)
  tab.click("Reopen")
  expect totals(tab) == ["$863.00", "$381.00", "$0.00", "$482.00"]
}

test "an earlier month loses just the second payment of a bill, and the trim that it caused" {
  tab = open_tab("/")
  tab.store(
    :local,
    "month",
    `{"expenses":[`
      + `{"date":"2026-12-01","claimant":"Ana","category":"hotel","merchant":"Inn","amount":19000},`
      + `{"date":"2026-12-01","claimant":"Ana","category":"purchase","merchant":"Inn","amount":19000},`
      + `{"date":"2026-12-02","claimant":"Ana","category":"purchase","merchant":"Inn","amount":40000},`
      + `{"date":"2026-12-09","claimant":"Ana","category":"meal","merchant":"Luca","amount":14000,"guests":["just me"]},`
      + `{"date":"2026-12-01","claimant":"Ana","category":"purchase","merchant":"Inn","amount":19000}`
      + `],"decisions":[{"id":0,"verdict":"approve"},{"id":1,"verdict":"approve"},`
      + `{"id":2,"verdict":{"trim":31000}},{"id":3,"verdict":"approve"},`
      + `{"id":4,"verdict":"reject","reason":"The same bill as claim #2 from Ana."}]}`,
  )
  tab.reload()
  expect totals(tab) == ["$1,110.00", "$330.00", "$190.00", "$590.00"]
}

test "random use never breaks the page" {
  set_time_limit(120s)
  open_sample().run_random_steps(80)
}

test "README.md's example runs as shown" {
  tab = open_tab("/")
  tab.click("Load your expenses")
  tab.paste(
    "Or paste rows from a spreadsheet",
    """
      date,claimant,category,merchant,amount,guests
      2026-12-01,Ana Ruiz,Dinner,Luca,120,Ben Okafor
      2026-12-01,Ben Okafor,Dinner,Luca,120,Ana Ruiz
      2026-12-02,Cy Dale,Hotel,Harbor Inn,230,
      2026-12-03,Ben Okafor,Taxi,Cabs,25,
      """,
  )
  tab.click("Start reviewing")
  for (doubt, button) in [
    ("Claimed twice?", "Approve"),
    ("Claimed twice?", "Reject as a duplicate"),
    ("Over the limit", "Trim to $200.00"),
    ("No doubts", "Approve all"),
  ] {
    expect tab.texts(css(".doubt h3")) == [doubt]
    tab.click(button)
    wait(1s)
  }

  tab.click("See the repayment list")
  expect totals(tab) == ["$495.00", "$345.00", "$150.00", "$0.00"]
  expect tab.texts(css(".statement h3, .statement li button, .remark, .amounts > *")) == [
    "Ana Ruiz",
    "#1 Luca",
    "$120.00",
    "Ben Okafor",
    "#2 Luca",
    "The same bill as claim #1 from Ana Ruiz.",
    "$120.00",
    "$0.00",
    "#4 Cabs",
    "$25.00",
    "Cy Dale",
    "#3 Harbor Inn",
    "$30.00 over the $200.00 nightly hotel limit.",
    "$230.00",
    "$200.00",
  ]
}
