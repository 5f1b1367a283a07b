// The month that the tests of closing start from.
import test_tabs { BrowserTab }
import ../steps { close_month, decide, open_with }

pub const rows = """
  2026-11-30,Ana Ruiz,Dinner,Luca,120,Ben Okafor,,
  2026-11-30,Ben Okafor,Kit,Depot,400,,,
  2026-11-20,Ana Ruiz,Dinner,Oak,95,,,
  2026-11-27,Cy Dale,Taxi,Cabs,45,,,
  2026-11-29,Cy Dale,Dinner,Elm,100,,,
  """

// Only #3 is left pending.
pub fn decided() -> BrowserTab {
  tab = open_with(rows)
  for number in [1, 2] { decide(tab, number, "Approve") }
  decide(tab, 3, "Ask", note: "Which client?")
  decide(tab, 4, "Reject", note: "No receipt")
  decide(tab, 5, "Trim to $75.00")
  tab
}

pub fn closed() -> BrowserTab {
  tab = decided()
  close_month(tab)
  tab.reload()
  tab
}
