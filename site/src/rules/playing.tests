// Draws months and plays moves in them, for the tests beside this. The months are crowded, so that
// their claims often meet.
import ./books { Books }
import ./examples { approve, duplicate, march, reject, take_off, trim }
import ./expense { Category, Expense, Policy }
import ./line { Line }
import ./queue { approvals_in, places_in }
import ./review { Review }

pub type Few = Int where 0 <= it <= 2
pub type Pick = Int where 0 <= it <= 7
pub data Spend { who: Few, guest: Few?, day: Few, is_at_deli: Bool, category: Category, size: Pick }

pub type Move =
  | settle(Pick)
  | excuse(Pick)
  | refuse(Pick)
  | take_off(Pick, dollars: Pick)
  | reopen(Pick)
  | set_limits(Pick)
  | approve_clear
  | close

pub fn expense_for(spend: Spend) -> Expense {
  Expense {
    date: march(1 + spend.day * spend.day),
    claimant: "P{spend.who}",
    category: spend.category,
    merchant: if spend.is_at_deli { "Deli" } else { "Luca" },
    amount: 10_01 * (spend.size + 1),
    guests: if spend.guest is some(guest) { ["P{guest}"] } else { [] },
    nights: 1 + (spend.guest else 0),
  }
}

pub fn play(edit books: Books, move: Move) {
  review = Review(books)
  count = review.lines.size
  match move {
    :settle(pick) => settle(edit books, review, review.lines[pick % count])
    :excuse(pick) => _ = books.decide([approve(pick % count, because: "Agreed")]) catch _ {}
    :refuse(pick) => if review.lines[pick % count].is_pending() {
      books.decide([reject(pick % count)])
    }
    :take_off(pick, dollars) => _ = books.decide([
      take_off(pick % count, 1_00 * dollars + 1),
    ]) catch _ {}
    :reopen(pick) => books.reopen(pick % count)
    :set_limits(pick) => books.set_policy(Policy {
      meal: 20_00 * (pick + 1),
      hotel: 15_00 * (pick + 1),
      purchase: 25_00 * (pick + 1),
    })
    :approve_clear => books.decide(approvals_in(places_in(review)))
    :close => if not books.decisions.is_empty() {
      books.close_month("Month {books.past.months.size}")
    }
  }
}

// Presses the button that the page would suggest, which the ledger must never refuse.
fn settle(edit books: Books, review: Review, line: Line) {
  if not line.is_pending() { return }
  if review.ledger.paid_copy_of(line.expense) is some(original) {
    return books.decide([duplicate(line.id, of: original)])
  }

  fits = review.ledger.most_that_fits(line.expense)
  books.decide([if fits == line.expense.amount { approve(line.id) } else { trim(line.id, fits) }])
}
