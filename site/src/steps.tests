// Steps and readings that the page tests share.
import test_tabs { BrowserTab, css, open_tab, wait }

pub fn open_sample() -> BrowserTab {
  tab = open_tab("/")
  tab.click("Try a sample month")
  tab
}

pub fn open_claim(tab: BrowserTab, number: Int) { tab.click(css("#stub-{number}")) }

// Opens a claim, and returns the headings of its doubts.
pub fn doubts_on(tab: BrowserTab, number: Int) -> List<Text> {
  open_claim(tab, number)
  tab.texts(css(".doubt h3"))
}

// Claimed, approved, refused and pending.
pub fn totals(tab: BrowserTab) -> List<Text> { tab.texts(css(".tally dd")) }

pub fn heading(tab: BrowserTab) -> Text { tab.texts(css(".receipt .eyebrow")).join("") }

// Presses one of a claim's buttons, and waits for the queue to move on.
pub fn decide(tab: BrowserTab, number: Int, button: Str, note: Str = "") {
  open_claim(tab, number)
  if note != "" { tab.type("Reason or question", note) }
  tab.click(button)
  wait(1s)
}

pub fn fill_in(tab: BrowserTab, number: Int, amount: Str, item: Str) {
  open_claim(tab, number)
  tab.click("Take off")
  tab.type("Amount", amount)
  tab.click(item)
}

pub fn take_off(tab: BrowserTab, number: Int, amount: Str, item: Str, note: Str = "") {
  fill_in(tab, number, amount, item)
  if note != "" { tab.type("Reason or note", note) }
  tab.click("Confirm")
  wait(1s)
}

// A row may leave off its last cells.
pub fn paste_rows(tab: BrowserTab, rows: Str) {
  tab.click("Load lines")
  tab.paste(
    "Or paste rows from a spreadsheet",
    "date,claimant,category,merchant,amount,guests,nights,note\n{rows}",
  )
}

// Loads the first lines of a month that has none.
pub fn start_month(tab: BrowserTab, rows: Str) {
  paste_rows(tab, rows)
  tab.click("Start reviewing")
}

// Starts from an empty page, with the usual limits.
pub fn open_with(rows: Str) -> BrowserTab {
  tab = open_tab("/")
  start_month(tab, rows)
  tab
}

// Every row has to be new. It ends on the Review screen.
pub fn add_rows(tab: BrowserTab, rows: Str) {
  paste_rows(tab, rows)
  tab.click("Add {rows.lines().size.with_noun("line", "lines")}")
  tab.click("Review")
}

pub fn replace_month(tab: BrowserTab, rows: Str) {
  paste_rows(tab, rows)
  tab.click("Replace this month")
  tab.click("Replace")
}

// The dialog has to warn of just as many claims as the new limit `sends_back` to the queue.
pub fn set_limit(tab: BrowserTab, field: Str, amount: Str, sends_back: Int = 0) {
  tab.click("Limits")
  tab.type(field, amount)
  if sends_back == 0 {
    expect not tab.screen().contains("back to the queue")
  } else {
    claims = sends_back.with_noun("decided claim", "decided claims")
    expect tab.is_visible("This sends {claims} back to the queue.")
  }

  tab.click("Save limits")
}

// Opens the dialog, and returns the name that it suggests.
pub fn begin_closing(tab: BrowserTab) -> Text {
  tab.click("Repayment")
  tab.click("Close the month")
  tab.value("Name")
}

pub fn close_month(tab: BrowserTab) {
  _ = begin_closing(tab)
  tab.click("Close it")
}

// Closes a month whose claims are all decided, and loads the next.
pub fn start_next_month(tab: BrowserTab, rows: Str) {
  close_month(tab)
  start_month(tab, rows)
}
