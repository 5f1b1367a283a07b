import ./examples { approve }
import ./playing { Move, Pick, Spend, expense_for, play }

test "what the page suggests is accepted, and whatever is refused has a doubt to explain it" (
  spends: [Spend; 8],
  limits: Pick,
  moves: [Move; 10],
) {
  set_time_limit(120s)
  var books = Books { expenses: spends.map(spend => expense_for(spend)) }
  play(edit books, :set_limits(limits))
  for move in moves {
    play(edit books, move)
    review = Review(books)
    expect review.ledger.open_entries().size == books.decisions.size
    for line in review.lines.filter(one => one.is_pending()) {
      is_over = review.ledger.fitting(line.expense) != line.shares
      if is_over or review.ledger.has_paid_for(line.expense) {
        expect not doubts_about(review, line).is_empty()
      }
    }
  }
}

test "whatever was saved, a claim that's in the queue is never decided unasked" (
  spends: [Spend; 8],
  limits: Pick,
  pick: Pick,
) {
  var books = Books { expenses: spends.map(spend => expense_for(spend)) }
  play(edit books, :set_limits(limits))
  books.decisions = List.filled_by(spends.size, id => approve(id))
  saved = books
  play(edit books, each(Move.reopen(pick), Move.set_limits(pick)))

  stood = saved.ledger().entries.map(entry => entry.decision)
  expect books.decisions.all(decision => stood.has(decision))
  if books.policy != saved.policy {
    expect saved.count_reopened_by(books.policy) == stood.size - books.decisions.size
  }
}

fn people_in(expense: Expense) -> List<Text> {
  [expense.claimant] + expense.guests.filter(_ => expense.category == :meal)
}

test "Approve all pays nothing from the day, place and people of an earlier refusal, which is shown" (
  spends: [Spend; 8],
  limits: Pick,
  moves: [Move; 8],
) {
  set_time_limit(120s)
  var books = Books { expenses: spends.map(spend => expense_for(spend)) }
  play(edit books, :set_limits(limits))
  for move in moves {
    play(edit books, move)
    review = Review(books)
    places = places_in(review)
    for line in review.lines.filter(one => one.is_pending()) {
      flag = places[line.id].doubts.first_where(doubt => doubt.kind == :refused_before)
      for other in review.lines {
        (bill, earlier) = (line.expense, other.expense)
        is_again = other.id < line.id
          and other.status() is :rejected | :trimmed | :part_paid
          and (earlier.date, earlier.merchant) == (bill.date, bill.merchant)
          and people_in(earlier).any(person => people_in(bill).has(person))
        is_closed_copy =
          other.is_closed() and other.approved() == 0 and same_bill.may_be_same_bill(bill, earlier)
        if is_again {
          expect approvals_in(places).all(approval => approval.id != line.id)
        }

        expect (flag?.related.has(other.id) else false) == (is_again or is_closed_copy)
      }
    }
  }
}
