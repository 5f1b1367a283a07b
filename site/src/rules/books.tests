import ./examples { approve, meal, reject, take_off, trim }
import ./ledger { Refusal }

// Lunch was approved, and then dinner was trimmed to the $45 that was left.
fn lunch_and_dinner() -> Books {
  var books = Books {
    expenses: [meal("Ana", 30_00), meal("Ana", 60_00), meal("Ben", 90_00), meal("Cy", 9_00)],
  }

  books.decide([approve(0), trim(1, 45_00), approve(2, because: "Airport"), reject(3)])
  books
}

fn decided(books: Books) -> List<Int> { books.decisions.map(decision => Int(decision.id)) }

test "reopening a claim reopens the trim that it caused" {
  var books = lunch_and_dinner()
  books.reopen(0)
  expect decided(books) == [2, 3]
}

test "a lower limit reopens what has no reason, and raising it again doesn't undo that" {
  var books = lunch_and_dinner()
  expect books.count_reopened_by(Policy { meal: 25_00 }) == 2
  books.set_policy(Policy { meal: 25_00 })
  books.set_policy(Policy {})
  expect decided(books) == [2, 3]
}

test "a higher limit reopens only the trim" {
  var books = lunch_and_dinner()
  books.set_policy(Policy { meal: 80_00 })
  expect decided(books) == [0, 2, 3]
}

test "several decisions are made together or not at all" {
  var books = Books { expenses: [meal("Ana", 30_00), meal("Ana", 60_00)] }
  expect books.decide([approve(0), approve(1)]) fails Refusal.over_limit
  expect books.decisions.is_empty()
}

test "a month reads back as it was saved" {
  var books = lunch_and_dinner()
  books.ask(1, "Who was there?")
  books.ask(1, "Where?")
  books.answer(1, "Just me")
  expect books.questions.map(question => question.answer is none) == [false, true]
  expect json.try_decode<Books>(json.encode(books)) == books
}

test "a note on a claim that was within the limit doesn't excuse it under a lower one" {
  var books = Books { expenses: [meal("Ana", 70_00)] }
  books.decide([Decision { id: 0, verdict: :approve, reason: "Receipt seen" }])
  expect books.count_reopened_by(Policy { meal: 60_00 }) == 1
}

test "a part-paid claim stands under any limit that its rest fits, and repays no more" {
  var books = Books { expenses: [meal("Ana", 70_00)] }
  books.decide([take_off(0, 22_00)])
  books.set_policy(Policy { meal: each(48_00, 70_00, 1_000_000_000) })
  expect books.ledger().entries.map(entry => entry.repays()) == [48_00]
  expect books.count_reopened_by(Policy { meal: 47_99 }) == 1
}
