import csv
import ./books { Books }
import ./examples { approve, meal, purchase, reject, trim }

fn half_done() -> Books {
  var books = Books {
    expenses: [
      meal("Ana", 80_05),
      purchase("Ben", 9_00, at: "=1+1"),
      purchase("Ana", 12_00),
      meal("Ben", 7_00),
    ],
  }

  books.decide([trim(0, 75_00), reject(1, because: "Personal, not work"), approve(2)])
  books.ask(3, "Where?")
  books
}

test "the payments file has a row for each person" {
  expect payments_csv(list_of(Review(half_done()), none)).lines() == [
    "claimant,currency,claimed,repay,refused,pending",
    "Ana,USD,92.05,87.00,5.05,0.00",
    "Ben,USD,16.00,0.00,9.00,7.00",
  ]
}

test "the full list has every reason, and no cell that a spreadsheet would run" {
  expect csv.rows(details_csv(list_of(Review(half_done()), none)), ',').map(row => row.join("|"))
    == [
      "claimant|claim|date|merchant|currency|claimed|repay|refused|pending|reason",
      "Ana|#1|2026-03-02|Luca|USD|80.05|75.00|5.05|0.00|$5.05 over the $75.00 daily meal limit.",
      "Ana|#3|2026-03-02|Shop|USD|12.00|12.00|0.00|0.00|",
      "Ben|#2|2026-03-02|'=1+1|USD|9.00|0.00|9.00|0.00|Personal, not work",
      "Ben|#4|2026-03-02|Luca|USD|7.00|0.00|0.00|7.00|Waiting for an answer: Where?",
    ]
}

test "a closed month's list keeps its own claims and reasons, and the open one has the rest" {
  var books = half_done()
  whole = details_csv(list_of(Review(books), none)).lines()
  books.close_month("March")
  books.set_policy(Policy { meal: 90_00 })

  review = Review(books)
  expect details_csv(list_of(review, 0)).lines() == whole[..4]
  expect details_csv(list_of(review, none)).lines() == [whole[0], whole[4]]
  expect review.totals.claimed == 7_00
}
