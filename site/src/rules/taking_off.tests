// Takes something off a claim in drawn months, and follows it through whatever comes later.
import json
import ../loading/merging
import ./decision { Decision, Words }
import ./examples { meal, take_off }
import ./ledger { Refusal }
import ./month { Month, read_saved }
import ./playing { Move, Pick, Spend, expense_for, play }
import ./queue { approvals_in, places_in }
import ./review { Review }

test "the rest is paid as a bill of that amount would be, and no higher limit repays more" (
  spends: [Spend; 8],
  limits: Pick,
  moves: [Move; 6],
  pick: Pick,
  eighths: Pick,
  because: Words?,
) {
  set_time_limit(120s)
  var month = Month { expenses: spends.map(spend => expense_for(spend)) }
  play(edit month, :set_limits(limits))
  for move in moves { play(edit month, move) }
  month.reopen(pick)
  if month.past.has(pick) { return }

  // Copies are left out of this, since they're found by the amount that was claimed.
  cents = month.expenses[pick].amount * eighths / 8 + 1
  var smaller = copy month
  smaller.expenses[pick].amount -= cents
  if [month, smaller].any(one => one.ledger().has_paid_for(one.expenses[pick])) { return }
  decision = take_off(pick, cents, because: because else "")
  smaller.decide([Decision { ..decision, verdict: :approve }]) catch _ {
    expect month.decide([decision]) fails Refusal.rest_over_limit
    return
  }

  month.decide([decision])
  expect month.ledger().spending == smaller.ledger().spending
  expect Review(month).groups == Review(smaller).groups

  for move in [Move.set_limits(7), :approve_clear, :close] {
    play(edit month, move)
    line = Review(month).lines[pick]
    expect line.refused() == cents and line.status() == :part_paid
  }
}

// Besides a move, these can send a claim back to the queue.
type Upset = move(Move) | match_guests | correct_guests(Pick) | replace | reload

fn upset(edit month: Month, how: Upset) {
  match how {
    :move(move) => play(edit month, move)
    :match_guests => merging.add_lines(edit month, [meal("P3 Okafor", 5_00, day: 20)])
    :correct_guests(pick) => if not month.past.has(pick) { month.set_guests(pick, ["P1"]) }
    :replace => if month.past.line_count > 0 { month.drop_open_lines() }
    :reload => month = read_saved(json.encode(month)) else panic("it was just saved")
  }
}

test "whatever happens after a take-off, Approve all leaves its claim, which names the last one" (
  spends: [Spend; 8],
  rounds: [(Pick, Pick, [Upset; 2]); 4],
) {
  set_time_limit(120s)
  var month = Month { expenses: spends.map(spend => expense_for(spend)) }
  var take_offs = Map<Size, Int>()
  for edit expense in month.expenses {
    if expense.category == :meal { expense.guests.push("P3") }
  }

  for (pick, dollars, later) in rounds {
    for how in [Upset.move(:take_off(pick, dollars)), later[0], later[1], :move(:reopen(pick))] {
      upset(edit month, how)
      review = Review(month)
      places = places_in(review)
      for line in review.lines {
        if line.status() == :part_paid { take_offs[line.id] = line.refused() }
        flags = places[line.id].doubts.filter(doubt => doubt.kind.label == "Taken off before")
        if line.is_pending() and take_offs.get(line.id) is some(cents) {
          expect approvals_in(places).all(approval => approval.id != line.id)
          expect flags.size == 1 and flags[0].detail.starts_with(review.money(cents))
        } else {
          expect flags.is_empty()
        }
      }
    }
  }
}
