import ../rules/examples { approve, meal }
import ./files { load }

test "a saved decision about no claim doesn't decide a line that's added later" {
  var books = Books {
    expenses: [meal("Ana", 9_00)],
    decisions: [approve(0), approve(1, because: "Agreed")],
  }

  load(edit books, [meal("Ben", 900_00)])
  expect books.decisions == [approve(0)]
}
