import json
import ./books { Books, Unclosable, read_saved }
import ./examples {
  after_closing, approve, duplicate, hotel, meal, purchase, reject, take_off, trim,
}
import ./ledger { Refusal }

fn suggested(past: Past, dates: Str) -> Text? {
  past.suggest_name(dates.split(' ').list().filter_map(date => Date.parse(date)))
}

fn fits(books: Books, id: Size) -> Int { books.ledger().most_that_fits(books.expenses[id]) }

test "a closing needs a decided claim, and a name that isn't blank or used" {
  var books = after_closing([meal("Ana", 9_00), meal("Ben", 8_00)], [approve(0)])
  expect books.close_month("April") fails Unclosable.nothing_decided
  books.decide([reject(1)])
  expect books.close_month(each("", " ", "\u{200b}")) fails Unclosable.blank_name
  books.close_month(" Late  March ")
  expect books.past.months.map(closed => Text(closed.name)) == ["March", "Late  March"]
  expect books.past.has_name(each("March", " MARCH", "late march"))
  expect not books.past.has_name("March (2)")
}

test "the name suggested is the month with most claims, the latest on a tie, and is never used" {
  expect suggested(Past(), "2026-11-30 2026-12-01 2026-11-02") == "November 2026"
  expect suggested(Past(), each("2027-01-04 2026-12-30", "2026-12-30 2027-01-04")) == "January 2027"
  expect suggested(Past(), "2025-03-01 2026-03-01 2026-02-01 2026-02-02") == "February 2026"

  var past = Past()
  for name in ["March 2026", "March 2026 (2)", "March 2026 (3)"] {
    expect suggested(past, "2026-03-02") == name
    past.add(ClosedMonth { name: name.upper_ascii(), policy: Policy {} }, [], 0)
  }
}

test "a closed claim can't be decided again, and isn't reopened" {
  var books = after_closing([meal("Ana", 70_00)], [approve(0)])
  paid = books.ledger().entries
  books.reopen(0)
  books.set_policy(Policy { meal: 10_00 })
  expect books.decide([reject(0)]) fails Refusal.already_decided
  expect books.ledger().entries == paid
}

test "a closed trim counts for what each diner was paid, under whatever limit comes later" {
  var books = after_closing(
    [
      meal("Ben", 20_00, at: "Deli"),
      meal("Ana", 160_00, guests: ["Ben"]),
      meal("Ana", 40_00, at: "Cafe"),
      meal("Ben", 41_00, at: "Fork"),
    ],
    [approve(0), trim(1, 130_00)],
  )
  (limit, left) = each((50_00, 0), (75_00, 0), (90_00, 15_00))
  books.set_policy(Policy { meal: limit })
  expect (fits(books, 2), fits(books, 3)) == (left, left)
}

test "a closed stay takes from its nights" {
  stays: List<Expense> = [hotel("Ana", 570_00, nights: 3), hotel("Ana", 300_00, nights: 2, day: 4)]
  expect fits(after_closing(stays, [approve(0)]), 1) == 160_00
}

test "a payment has to fit a closed purchase's group, though it's far from the other end of it" {
  buys: List<Expense> = [
    purchase("Ana", 200_00, day: 1),
    purchase("Ana", 210_00, day: 3),
    purchase("Ana", 220_00, day: 5),
  ]
  expect fits(after_closing(buys, [approve(0), approve(1)]), 2) == 90_00
}

test "a closed bill isn't paid again without the tick, and its duplicate outlasts a lower limit" {
  var books = after_closing([meal("Ana", 30_00), meal("Ana", 30_00)], [approve(0)])
  expect books.decide([approve(1, because: "Agreed")]) fails Refusal.paid_twice
  books.decide([duplicate(1, of: 0)])
  books.set_policy(Policy { meal: 10_00 })
  expect books.decisions == [duplicate(1, of: 0)]
}

test "a saved decision that no longer stands doesn't close" {
  var books = Books {
    expenses: [meal("Ana", 90_00), meal("Ben", 9_00)],
    decisions: [approve(0), approve(1)],
  }

  books.close_month("March")
  books.set_policy(Policy { meal: 90_00 })
  expect books.ledger().entries.map(entry => entry.decision) == [approve(1)]
}

test "closed months read back, unless they've been damaged" {
  books = after_closing([meal("Ana", 90_00)], [trim(0, 75_00)])
  saved = json.encode(books)
  expect read_saved(saved) == books

  (part, damage) = each(
    ("[7500]", "[7400]"),
    ("[7500]", "[7500,0]"),
    (`"line_count":1`, `"line_count":2`),
    (`"line_count":1`, `"line_count":0`),
    (`"month":0`, `"month":1`),
    (`"id":0`, `"id":1`),
  )
  expect saved.contains(part) and read_saved(saved.replace(part, damage)) is none
}

test "a closed part-paid claim counts for just its rest, and can't be edited to repay more" {
  var books = after_closing([meal("Ana", 70_00), meal("Ana", 200_00)], [take_off(0, 22_00)])
  books.set_policy(Policy { meal: 90_00 })
  expect fits(books, 1) == 42_00

  saved = json.encode(books)
  expect read_saved(saved) == books and saved.contains("2200")
  expect read_saved(saved.replace("2200", each("0", "2199", "2201", "7000"))) is none
}
