// The order of dates that are written with the year last.
import json
import test_tabs { BrowserTab, css, open_blank_tab }
import ../rules/month { Month }
import ../steps { doubts_on, paste_rows }

with test_tabs

const day_first = "Day first, as in 31/12/2026"
const asking = "These dates have the year last, so choose their order to load them."

fn open_in(language: Str) -> BrowserTab {
  tab = open_blank_tab()
  tab.set_language(language)
  tab.visit("/")
  tab
}

fn saved_dates(tab: BrowserTab) -> List<Text> {
  json.decode<Month>(tab.stored(:local, "month") else "\{}").expenses.map(one => "{one.date}")
}

test "no browser guesses the order of dates, and the one that's chosen outlasts a reload" {
  set_time_limit(120s)
  rows = "03.12.2026,Ana Ruiz,Kit,Depot,400,\n04.12.2026,Ana Ruiz,Kit,Depot,400,"
  tab = open_in(each("de-DE", "en-GB", "en-US"))
  paste_rows(tab, rows)
  expect tab.is_disabled("Start reviewing") and tab.is_visible(asking)
  expect tab.count(css(".found, .problems")) == 0

  tab.type("Order of dates", day_first)
  expect not tab.is_visible(asking)
  tab.click("Start reviewing")
  expect saved_dates(tab) == ["2026-12-03", "2026-12-04"]
  for number in [1, 2] { expect doubts_on(tab, number).has("Split purchase?") }

  tab.reload()
  paste_rows(tab, rows)
  expect tab.value("Order of dates") == "day_first"
  expect tab.is_visible("This month already has 2 of these.") and tab.is_disabled("Add 0 lines")
}
