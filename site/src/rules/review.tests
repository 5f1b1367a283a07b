import ./examples { approve, meal, reject, trim }
import ./line { Status }

fn figures(totals: Totals) -> (Int, Int, Int, Int) {
  (totals.claimed, totals.approved, totals.refused, totals.pending)
}

test "each outcome lands in its own total" {
  var books = Books {
    expenses: [
      meal("Ana", 10_01), meal("Ben", 80_02), meal("Cy", 20_04), meal("Dee", 30_08),
      meal("Eve", 16),
    ],
  }

  books.decide([approve(0), trim(1, 75_00), reject(2)])
  books.ask(3, "Who with?")
  review = Review(books)
  expect figures(review.totals) == (140_31, 85_01, 25_06, 30_24)
  expect review.lines.map(line => line.status())
    == [Status.approved, :trimmed, :rejected, :asked, :waiting]
}

expect figures(Review(Books {}).totals) == (0, 0, 0, 0)
