import test_tabs { css }
import ../steps { decide, heading, open_claim, open_sample, totals }

test "a questioned claim stays pending, and comes back with its answer" with test_tabs {
  tab = open_sample()
  decide(tab, 10, "Ask")
  expect tab.is_visible("Write your question first.")
  decide(tab, 10, "Ask", note: "Was there no train?")
  expect tab.texts(css(".pile-asked .stub b")) == ["Mile High Cabs"] and tab.is_disabled("Ask")
  expect totals(tab)[3] == "$4,591.78"
  tab.click("Copy question")
  expect tab.copied()
    == "Hi Sofia Lindqvist, about your $54.20 claim at Mile High Cabs on Dec 5, 2026: Was there no train?"
  tab.click("Next claim")
  expect heading(tab) == "Claim #13 · Purchase"

  open_claim(tab, 10)
  expect tab.is_disabled("Save answer")
  tab.type("Their answer", "Not at 4 am.")
  tab.click("Save answer")
  expect tab.texts(css(".questions p"))
    == ["You asked: Was there no train?", "Sofia Lindqvist: Not at 4 am."]

  // The other ten clear claims are approved without it.
  tab.click("Approve all")
  expect totals(tab)[1] == "$1,539.62"
}

test "a half-written answer outlasts a look at another claim" with test_tabs {
  tab = open_sample()
  decide(tab, 10, "Ask", note: "Was there no train?")
  tab.type("Their answer", "Not at")
  open_claim(tab, 9)
  open_claim(tab, 10)
  expect tab.value("Their answer") == "Not at"
}

test "what's typed about a claim stays with it, and only it, until it's saved" with test_tabs {
  set_time_limit(120s)
  tab = open_sample()
  for number in [9, 10] { decide(tab, number, "Ask", note: "Why?") }
  field = each("Reason or question", "Their answer")
  tab.type(field, "Not at")
  tab.click(each("Repayment", "Next claim"))
  tab.click("Review")
  open_claim(tab, 9)
  expect tab.value(field) == ""
  open_claim(tab, 10)
  expect tab.value(field) == "Not at"

  tab.type("Their answer", "Not at 4 am.")
  tab.click("Save answer")
  expect tab.value("Reason or question") == if field == "Their answer" { "" } else { "Not at" }
  decide(tab, 10, "Ask", note: "No bus either?")
  expect tab.value("Their answer") == ""
}
