// Takes something off a claim in drawn months, and follows it through whatever comes later.
import json
import ../loading/files { load }
import ./books { Books, read_saved }
import ./decision { Decision, Words }
import ./examples { meal, take_off }
import ./ledger { Refusal }
import ./playing { Move, Pick, Spend, expense_for, play }
import ./queue { approvals_in, places_in }
import ./review { Review }

test "the rest is paid as a bill of that amount would be, and no higher limit repays more" (
  spends: [Spend; 8],
  limits: Pick,
  moves: [Move; 6],
  pick: Pick,
  eighths: Pick,
  because: Words?,
) {
  set_time_limit(120s)
  var books = Books { expenses: spends.map(spend => expense_for(spend)) }
  play(edit books, :set_limits(limits))
  for move in moves { play(edit books, move) }
  books.reopen(pick)
  if books.past.has(pick) { return }

  // Copies are left out of this, since they're found by the amount that was claimed.
  cents = books.expenses[pick].amount * eighths / 8 + 1
  var smaller = copy books
  smaller.expenses[pick].amount -= cents
  if [books, smaller].any(one => one.ledger().has_paid_for(one.expenses[pick])) { return }
  decision = take_off(pick, cents, because: because else "")
  smaller.decide([Decision { ..decision, verdict: :approve }]) catch _ {
    expect books.decide([decision]) fails Refusal.rest_over_limit
    return
  }

  books.decide([decision])
  expect books.ledger().spending == smaller.ledger().spending
  expect Review(books).groups == Review(smaller).groups

  for move in [Move.set_limits(7), :approve_clear, :close] {
    play(edit books, move)
    line = Review(books).lines[pick]
    expect line.refused() == cents and line.status() == :part_paid
  }
}

// Besides a move, these can send a claim back to the queue.
type Upset = move(Move) | match_guests | correct_guests(Pick) | replace | reload

fn upset(edit books: Books, how: Upset) {
  match how {
    :move(move) => play(edit books, move)
    :match_guests => load(edit books, [meal("P3 Okafor", 5_00, day: 20)])
    :correct_guests(pick) => if not books.past.has(pick) { books.set_guests(pick, ["P1"]) }
    :replace => if books.past.line_count > 0 { books.drop_open_lines() }
    :reload => books = read_saved(json.encode(books)) else panic("it was just saved")
  }
}

test "whatever happens after a take-off, Approve all leaves its claim, which names the last one" (
  spends: [Spend; 8],
  rounds: [(Pick, Pick, [Upset; 2]); 4],
) {
  set_time_limit(120s)
  var books = Books { expenses: spends.map(spend => expense_for(spend)) }
  var take_offs = Map<Size, Int>()
  for edit expense in books.expenses {
    if expense.category == :meal { expense.guests.push("P3") }
  }

  for (pick, dollars, later) in rounds {
    for how in [Upset.move(:take_off(pick, dollars)), later[0], later[1], :move(:reopen(pick))] {
      upset(edit books, how)
      review = Review(books)
      places = places_in(review)
      for line in review.lines {
        if line.status() == :part_paid { take_offs[line.id] = line.refused() }
        flags = places[line.id].doubts.filter(doubt => doubt.kind.label == "Taken off before")
        if line.is_pending() and take_offs.get(line.id) is some(cents) {
          expect approvals_in(places).all(approval => approval.id != line.id)
          expect flags.size == 1 and flags[0].detail.starts_with(review.money(cents))
        } else {
          expect flags.is_empty()
        }
      }
    }
  }
}
