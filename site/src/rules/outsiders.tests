import ./books { Books }
import ./doubts { doubts_about }
import ./examples { meal }
import ./playing { Few, Move, Pick, play }
import ./queue { approvals_in, places_in }
import ./review { Review }

data Dinner { host: Few, guests: (Pick?, Pick?), size: Pick }

// Only the first three of the eight people ever claim.
fn one_evening(dinners: [Dinner]) -> Books {
  Books {
    expenses: dinners.map(
      dinner => meal(
        "P{dinner.host}",
        13_01 * (dinner.size + 1),
        guests: [dinner.guests.0, dinner.guests.1].filter_map(guest => guest.map(who => "P{who}")),
        at: "Place {dinner.size}",
      )
    ),
  }
}

test "a meal that Approve all pays would fit without the guests who aren't claimants" (
  dinners: [Dinner; 4],
  moves: [Move; 4],
) {
  set_time_limit(120s)
  var books = one_evening(dinners)
  claimants = books.expenses.map(expense => expense.claimant)
  for move in moves {
    play(edit books, move)
    approvals = approvals_in(places_in(Review(books)))
    for approval in approvals {
      var rest = copy books
      rest.decide(approvals.filter(other => other != approval))
      paid = books.expenses[approval.id]
      struck = Expense { ..paid, guests: paid.guests.filter(guest => claimants.has(guest)) }
      expect rest.ledger().most_that_fits(struck) == paid.amount
    }
  }
}

// A slow model of "Check the guests", from README.md. It deals each meal's cents out in turn.
fn day_without_outsiders(person: Text, lines: [Line]) -> Int {
  lines.sum(line => {
    var diners: List<Text> = [line.expense.claimant]
    for guest in line.expense.guests {
      if not diners.has(guest) and has_claimed(guest, lines) { diners.push(guest) }
    }

    turn = diners.find(person) else return 0
    paid = line.entry?.paid.map((allowance, cents) => (allowance.person, cents)) else []
    max(
      (line.standing() - turn).ceil_div(diners.size),
      paid.sum(((diner, cents)) => if diner == person { cents } else { 0 }),
    )
  })
}

fn has_claimed(person: Text, lines: [Line]) -> Bool {
  lines.any(line => line.expense.claimant == person)
}

test "the guests are to be checked on just the meals that the model says, after any other doubt" (
  dinners: [Dinner; 4],
  moves: [Move; 4],
) {
  set_time_limit(120s)
  var books = one_evening(dinners)
  for move in moves {
    play(edit books, move)
    review = Review(books)
    for line in review.lines {
      diners = [line.expense.claimant] + line.expense.guests
      is_flagged = line.is_pending()
        and diners.any(diner => not has_claimed(diner, review.lines))
        and diners.any(diner => day_without_outsiders(diner, review.lines) > books.policy.meal)
      found = doubts_about(review, line)
      expect found.find_where(doubt => doubt.kind == :check_guests)
        == if is_flagged { found.size - 1 } else { none }
    }
  }
}
