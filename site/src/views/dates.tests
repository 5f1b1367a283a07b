// The order of dates that are written with the year last.
import json
import test_tabs { BrowserTab, css, open_blank_tab }
import ../rules/books { Books }
import ../steps { doubts_on, paste_rows }

with test_tabs

const day_first = "Day first, as in 31/12/2026"
const asking = "These dates have the year last, so choose their order to load them."

fn open_in(language: Str) -> BrowserTab {
  tab = open_blank_tab()
  tab.set_language(language)
  tab.visit("/")
  tab
}

fn saved_dates(tab: BrowserTab) -> List<Text> {
  json.decode<Books>(tab.stored(:local, "month") else "\{}").expenses.map(one => "{one.date}")
}

test "no browser guesses the order of dates, and the one that's chosen outlasts a reload" {
  set_time_limit(120s)
  rows = "03.12.2026,Ana Ruiz,Kit,Depot,400,\n04.12.2026,Ana Ruiz,Kit,Depot,400,"
  tab = open_in(each("de-DE", "en-GB", "en-US"))
  paste_rows(tab, rows)
  expect tab.is_disabled("Start reviewing") and tab.is_visible(asking)
  expect tab.count(css(".found, .problems")) == 0

  tab.type("Order of dates", day_first)
  expect not tab.is_visible(asking)
  tab.click("Start reviewing")
  expect saved_dates(tab) == ["2026-12-03", "2026-12-04"]
  for number in [1, 2] { expect doubts_on(tab, number).has("Split purchase?") }

  tab.reload()
  paste_rows(tab, rows)
  expect tab.value("Order of dates") == "day_first"
  expect tab.is_visible("This month already has 2 of these.") and tab.is_disabled("Add 0 lines")
}

type Step = choose(is_day_first: Bool) | load(has_year_last: Bool) | reload | start_over

test "whatever the browser, a date with the year last loads only in the order last chosen" (
  steps: [Step; 6],
  browser: u8,
) {
  set_time_limit(120s)
  tab = open_in(["en-US", "en-GB", "de-DE", "fr-FR", "ja-JP"][browser % 5])
  var is_day_first: Bool? = none, dates = List<Text>()
  for at, step in steps {
    match step {
      :choose(choice) => {
        tab.click("Load lines")
        tab.type("Order of dates", if choice { day_first } else { "Month first, as in 12/31/2026" })
        tab.click("Cancel")
        is_day_first = choice
      }
      :load(has_year_last) => {
        ride = ",Ana Ruiz,Taxi,Cabs,{at + 1},"
        paste_rows(
          tab,
          "2026-05-06{ride}\n{if has_year_last { "3/4/26" } else { "2026-07-08" }}{ride}",
        )
        if has_year_last and is_day_first is none {
          expect tab.is_disabled(css(".loader footer .primary"))
          expect dates.is_empty() or tab.is_disabled("Replace this month")
          tab.click("Cancel")
        } else {
          tab.click(css(".loader footer .primary"))
          chosen = if is_day_first == true { "2026-04-03" } else { "2026-03-04" }
          dates += ["2026-05-06", if has_year_last { chosen } else { "2026-07-08" }]
        }
      }
      :reload => tab.reload()
      :start_over => if not dates.is_empty() {
        for button in ["Load lines", "Start over", "Erase"] { tab.click(button) }
        dates = []
      }
    }

    expect saved_dates(tab) == dates
  }
}
