// What reaches the browser's storage, including when another tab writes there at the same time.
import json
import test_tabs { BrowserTab, css, open_blank_tab }
import ./rules/books { Books }
import ./rules/examples { approve, meal, reject }
import ./rules/expense { Policy }
import ./steps {
  begin_closing, close_month, decide, open_claim, open_with, paste_rows, take_off, totals,
}

with test_tabs

const look_again = "The month was changed in another tab, so that wasn’t saved. Look again."

fn open_on(books: Books) -> BrowserTab {
  tab = open_blank_tab()
  tab.store(:local, "month", json.encode(books))
  tab.visit("/")
  tab
}

fn stored_in(tab: BrowserTab) -> Books? { json.try_decode<Books>(try tab.stored(:local, "month")) }

// A tab that's frozen in the background doesn't hear what another one saves.
fn save_unheard(tab: BrowserTab, books: Books) {
  tab.store(:local, "month", json.encode(books), is_heard: false)
}

test "a reason that was written about one claim never approves another" {
  tab = open_on(Books { expenses: [meal("Ana", 80_00)] })
  tab.type("Reason or question", "Only $5 over.")
  replaced = Books { expenses: [meal("Ben", 900_00)] }
  save_unheard(tab, replaced)
  tab.click(each("Approve", "Trim to $75.00", "Reject", "Ask"))
  expect totals(tab) == ["$900.00", "$0.00", "$0.00", "$900.00"]
  expect stored_in(tab) == replaced and tab.is_visible(look_again)
}

test "Approve all doesn't pay a claim that another tab has questioned" {
  var books = Books { expenses: [meal("Ana", 9_00), meal("Ben", 20_00)] }
  tab = open_on(books)
  books.ask(0, "Was this for work?")
  save_unheard(tab, books)
  tab.click("Approve all")
  expect stored_in(tab) == books and tab.is_visible(look_again)
  tab.click("Approve all")
  expect totals(tab) == ["$29.00", "$20.00", "$0.00", "$9.00"]
}

test "a reason outlasts the look again, and the decision is then saved beside the other tab's" {
  var books = Books { expenses: [meal("Ana", 80_00), meal("Ben", 20_00)] }
  tab = open_on(books)
  tab.type("Reason or question", "Airport")
  books.decide([reject(1)])
  save_unheard(tab, books)
  tab.click("Approve")
  tab.click("Approve")
  expect stored_in(tab)?.decisions == [reject(1), approve(0, because: "Airport")]
  tab.reload()
  expect totals(tab) == ["$100.00", "$80.00", "$20.00", "$0.00"]
}

test "reopening, answering and correcting guests leave another month's claims alone" {
  var books = Books { expenses: [meal("Ana", 9_00), meal("Ben", 20_00)], decisions: [approve(0)] }
  books.ask(1, "Who with?")
  tab = open_on(books)
  button = each("Reopen", "Save answer", "Save guests")
  open_claim(tab, if button == "Reopen" { 1 } else { 2 })
  if button == "Save answer" { tab.type("Their answer", "Cy") }
  if button == "Save guests" { tab.click("Correct the guests") }

  replaced = Books { ..books, expenses: [meal("Cy", 5_00), meal("Dee", 30_00, guests: ["Eve"])] }
  save_unheard(tab, replaced)
  tab.click(button)
  expect stored_in(tab) == replaced and tab.is_visible(look_again)
}

test "an amount isn't taken off a claim that another tab has decided or replaced" {
  books = Books { expenses: [meal("Ana", 70_00)] }
  tab = open_on(books)
  tab.click("Take off")
  tab.type("Amount", "22")
  tab.click("Alcohol")
  newer = each(Books { ..books, decisions: [approve(0)] }, Books { expenses: [meal("Ben", 60_00)] })
  save_unheard(tab, newer)
  tab.click("Confirm")
  expect stored_in(tab) == newer and tab.is_visible(look_again) and not tab.is_visible("Confirm")
}

test "a list of guests that's being corrected isn't saved onto another month's meal" {
  tab = open_on(Books { expenses: [meal("Ana", 90_00, guests: ["Ben", "Cy"])] })
  tab.click("Correct the guests")
  expect tab.is_visible("Save guests")
  tab.store(:local, "month", json.encode(Books { expenses: [meal("Dee", 200_00)] }))
  expect not tab.is_visible("Save guests")
}

test "the manager is told if a decision couldn't be stored, and the next save makes up for it" {
  tab = open_on(Books { expenses: [meal("Ana", 9_00), meal("Ben", 20_00)] })
  tab.set_storage_full(true)
  decide(tab, 1, "Approve")
  expect tab.screen().contains("Your changes couldn't be saved on this device.")
  tab.set_storage_full(false)
  decide(tab, 2, "Approve")
  tab.reload()
  expect totals(tab) == ["$29.00", "$29.00", "$0.00", "$0.00"]
}

test "an undo and a redo are saved too" {
  tab = open_on(Books { expenses: [meal("Ana", 9_00)] })
  decide(tab, 1, "Reject", note: "No receipt")
  tab.press("ctrl+z")
  expect stored_in(tab)?.decisions == []
  tab.press("ctrl+shift+z")
  expect stored_in(tab)?.decisions == [reject(0)]
}

test "a tab that still shows no month doesn't replace the one that another has saved" {
  tab = open_on(Books {})
  books = Books { expenses: [meal("Ana", 9_00)], decisions: [reject(0)] }
  save_unheard(tab, books)
  tab.click("Try a sample month")
  expect stored_in(tab) == books and tab.is_visible(look_again)
}

test "saving a meal limit doesn't undo the hotel limit that another tab has just set" {
  var books = Books { expenses: [meal("Ana", 9_00)] }
  tab = open_on(books)
  tab.click("Limits")
  books.set_policy(Policy { hotel: 100_00 })
  tab.store(:local, "month", json.encode(books))
  tab.type("Meals", "60")
  tab.click("Save limits")
  expect stored_in(tab)?.policy == Policy { meal: 60_00, hotel: 100_00 }
}

test "a guests dialog that was left open doesn't undo another tab's rejection" {
  var books = Books { expenses: [meal("Ana", 90_00, guests: ["Ben"])] }
  tab = open_on(books)
  open_claim(tab, 1)
  tab.click("Correct the guests")
  books.decide([reject(0)])
  tab.store(:local, "month", json.encode(books))
  if tab.is_visible("Save guests") { tab.click("Save guests") }
  expect stored_in(tab) == books
}

// Gets a change ready, and returns the button that would save it.
fn begin(tab: BrowserTab, button: Str) -> Text {
  open_claim(tab, 1)
  match button {
    "Save limits" => {
      tab.click("Limits")
      tab.type("Meals", "60")
    }
    "Save guests" => tab.click("Correct the guests")
    "Add 1 line" => paste_rows(tab, "2026-03-09,Eve,Taxi,Cab,20,")
    "Replace" => {
      paste_rows(tab, "2026-03-09,Eve,Taxi,Cab,20,")
      tab.click("Replace this month")
    }
    "Close it" => {
      tab.click("Approve")
      _ = begin_closing(tab)
    }
    "Erase" => for step in ["Load lines", "Start over"] { tab.click(step) }
    "Undo" => tab.click("Approve")
    else => {}
  }

  button
}

type Elsewhere = limit | rejection | guests | question

fn make(edit books: Books, change: Elsewhere) {
  match change {
    :limit => books.set_policy(Policy { hotel: 100_00 })
    :rejection => books.decide([reject(0)])
    :guests => books.set_guests(0, ["Cy"])
    :question => books.ask(0, "Who with?")
  }
}

test "no button saves over a change that its tab has missed" {
  set_time_limit(120s)
  var books = Books { expenses: [meal("Ana", 70_00, guests: ["Ben"])] }
  tab = open_on(books)
  button = begin(
    tab,
    each("Approve", "Approve all", "Save limits", "Save guests", "Add 1 line", "Replace", "Undo"),
  )
  make(edit books, each(Elsewhere.all))
  save_unheard(tab, books)
  tab.click(button)
  expect stored_in(tab) == books

  // Rows that were pasted are still there to try again.
  if button is "Add 1 line" | "Replace" { expect tab.is_visible("Add 1 line") }
}

test "nor does closing, or starting over" {
  set_time_limit(120s)
  var books = Books { expenses: [meal("Ana", 70_00, guests: ["Ben"])] }
  tab = open_on(books)
  button = begin(tab, each("Close it", "Erase"))
  make(edit books, each(Elsewhere.all))
  save_unheard(tab, books)
  tab.click(button)
  expect stored_in(tab) == books
}

test "nothing that was begun here changes a month that another tab has closed" {
  set_time_limit(120s)
  var books = Books { expenses: [meal("Ana", 70_00, guests: ["Ben"])] }
  tab = open_on(books)
  button = begin(tab, each("Approve", "Save limits", "Save guests", "Close it", "Undo"))
  if button == "Save limits" { tab.type("Currency", "EUR") }
  books.decide([reject(0)])
  books.close_month("Late")
  tab.store(:local, "month", json.encode(books), is_heard: each(true, false))
  for _ in 0..2 {
    if tab.is_visible(button) and not tab.is_disabled(button) { tab.click(button) }
  }

  expect stored_in(tab) == books
}

test "no dialog that was left open takes back a change from another tab" {
  set_time_limit(120s)
  var books = Books { expenses: [meal("Ana", 90_00, guests: ["Ben"])] }
  tab = open_on(books)
  button = begin(tab, each("Save limits", "Save guests", "Add 1 line"))
  make(edit books, each(Elsewhere.all))
  tab.store(:local, "month", json.encode(books))
  if tab.is_visible(button) { tab.click(button) }

  saved = stored_in(tab) else panic("a month was stored")
  expect saved.policy.hotel == books.policy.hotel and saved.expenses[0] == books.expenses[0]
  expect saved.decisions == books.decisions and saved.questions == books.questions
}

fn dinner_claimed_twice() -> Books {
  Books {
    expenses: [meal("Ana", 200_00, guests: ["Ben"]), meal("Ben", 200_00, guests: ["Ana"])],
    decisions: [approve(0, because: "Agreed")],
  }
}

test "the words for rejecting a duplicate never become a reason to approve it" {
  books = dinner_claimed_twice()
  tab = open_on(books)
  save_unheard(tab, Books { ..books, decisions: [reject(0)] })
  tab.click("Reject as a duplicate")
  tab.click("Approve")
  expect totals(tab) == ["$400.00", "$0.00", "$200.00", "$200.00"]
}

test "a press that saves nothing leaves the note just as the manager wrote it" {
  set_time_limit(120s)
  books = dinner_claimed_twice()
  tab = open_on(books)
  note = each("", "See receipt")
  tab.type("Reason or question", note)
  save_unheard(tab, Books { ..books, policy: Policy { hotel: 100_00 } })
  tab.click(each("Approve", "Trim to $0.00", "Reject", "Ask", "Reject as a duplicate"))
  expect tab.value("Reason or question") == note

  tab.click("Reject as a duplicate")
  if tab.is_visible("Reject as a duplicate") { tab.click("Reject as a duplicate") }
  expect tab.texts(css(".decided p")) == ["The same bill as claim #1 from Ana. {note}".trim()]
}

// The names here are those in people's browsers, whatever the code calls them.
test "what's saved keeps its form" {
  set_time_limit(120s)
  tab = open_with("""
    2026-12-01,Ana Ruiz,Dinner,Luca,70,Tom,,Kickoff
    2026-12-02,Cy Dale,Hotel,Inn,430,,2,
    """)
  take_off(tab, 1, "22", "Alcohol")
  decide(tab, 2, "Ask", note: "Why two nights?")
  close_month(tab)
  tab.click("Review")
  decide(tab, 2, "Trim to $400.00")

  policy = `"policy":{"meal":7500,"hotel":20000,"purchase":50000,"currency":"dollar"}`
  flags = `"is_exception":false,"is_separate_bill":false`
  saved = [
    `{`,
    policy,
    `,"expenses":[`,
    `{"date":"2026-12-01","claimant":"Ana Ruiz","category":"meal","merchant":"Luca",`,
    `"amount":7000,"guests":["Tom"],"nights":1,"note":"Kickoff"},`,
    `{"date":"2026-12-02","claimant":"Cy Dale","category":"hotel","merchant":"Inn",`,
    `"amount":43000,"guests":[],"nights":2,"note":""}],`,
    `"decisions":[{"id":1,"verdict":{"trim":40000},`,
    flags,
    `}],`,
    `"questions":[{"id":1,"text":"Why two nights?"}],`,
    `"past":{"months":[{"name":"December 2026",`,
    policy,
    `}],`,
    `"claims":[[0,{"month":0,"decision":{"id":0,"verdict":{"take_off":[2200,"alcohol"]},`,
    flags,
    `},"fitted":[2400,2400]}]],"line_count":2},`,
    `"cuts":[{"id":0,"cents":2200,"item":"alcohol"}]}`,
  ]
  expect tab.stored(:local, "month") == saved.join("")
}
