import test_tabs { css }
import ../steps { decide, doubts_on, open_claim, open_with, take_off }

with test_tabs

test "a copy a day later, a second room and the same guests are each explained, and shown" {
  tab = open_with("""
    2026-12-01,Ana Ruiz,Dinner,Luca,60,Ben Okafor,,
    2026-12-02,Ben Okafor,Dinner,Luca,60,,,
    2026-12-07,Cy Dale,Hotel,Inn,200,,2,
    2026-12-08,Cy Dale,Hotel,Lodge,90,,1,
    2026-12-10,Ana Ruiz,Lunch,Deli,20,Ben Okafor,,
    2026-12-10,Ben Okafor,Dinner,Oak,40,Ana Ruiz,,
    """)
  for (number, words, shown) in [
    (
      1,
      "Another claim with diners in common has the same place and amount, a day apart.",
      "#2 Luca",
    ),
    (3, "Cy Dale claims another room on a night of this stay.", "#4 Lodge"),
    (5, "A colleague lists some of the same people at another meal that day.", "#6 Oak"),
  ] {
    open_claim(tab, number)
    expect tab.texts(css(".doubt p, .related .about b")) == [words, shown]
  }
}

test "a claim's doubts come in one order, on its page and in All claims" {
  set_time_limit(120s)
  dinner = "2026-12-01,Ana Ruiz,Dinner,Luca,90,,,"
  tab = open_with("{dinner}\n{dinner}")
  take_off(tab, 2, "20", "Tip")
  decide(tab, 2, "Reopen")
  decide(tab, 1, "Trim to $75.00")

  order: List<Text> = ["Claimed twice?", "Refused before", "Taken off before", "Over the limit"]
  expect doubts_on(tab, 2) == order
  expect tab.texts(css(".doubt p"))[..2] == [
    "Another claim from the same person has the same day, place and amount.",
    "An earlier claim with the same day, place and a person in common was rejected or cut.",
  ]
  tab.click("All claims")
  expect tab.texts(css("tbody tr:last-child td"))[4] == order.join(" · ")
}
