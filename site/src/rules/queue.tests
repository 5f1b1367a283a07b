// Plays generated months, which are crowded so that their claims often meet.
import json
import ../loading/merging
import ./examples { approve, duplicate, march, meal, reject, take_off, trim }
import ./decision { Words }
import ./expense { Category, Expense, Policy }
import ./ledger { Refusal }
import ./month { Month, read_saved }
import ./repayment { RepaymentList, details_csv, list_of }

type Few = Int where 0 <= it <= 2
type Pick = Int where 0 <= it <= 7
data Spend { who: Few, guest: Few?, day: Few, is_at_deli: Bool, category: Category, size: Pick }

type Move =
  | settle(Pick)
  | excuse(Pick)
  | refuse(Pick)
  | take_off(Pick, dollars: Pick)
  | reopen(Pick)
  | set_limits(Pick)
  | approve_clear
  | close

fn expense_for(spend: Spend) -> Expense {
  Expense {
    date: march(1 + spend.day * spend.day),
    claimant: "P{spend.who}",
    category: spend.category,
    merchant: if spend.is_at_deli { "Deli" } else { "Luca" },
    amount: 10_01 * (spend.size + 1),
    guests: if spend.guest is some(guest) { ["P{guest}"] } else { [] },
    nights: 1 + (spend.guest else 0),
  }
}

fn play(edit month: Month, move: Move) {
  review = Review(month)
  count = review.lines.size
  match move {
    :settle(pick) => settle(edit month, review, review.lines[pick % count])
    :excuse(pick) => _ = month.decide([approve(pick % count, because: "Agreed")]) catch _ {}
    :refuse(pick) => if review.lines[pick % count].is_pending() {
      month.decide([reject(pick % count)])
    }
    :take_off(pick, dollars) => _ = month.decide([
      take_off(pick % count, 1_00 * dollars + 1),
    ]) catch _ {}
    :reopen(pick) => month.reopen(pick % count)
    :set_limits(pick) => month.set_policy(Policy {
      meal: 20_00 * (pick + 1),
      hotel: 15_00 * (pick + 1),
      purchase: 25_00 * (pick + 1),
    })
    :approve_clear => month.decide(approvals_in(places_in(review)))
    :close => if not month.decisions.is_empty() { month.close("Month {month.past.months.size}") }
  }
}

// Presses the button that the page would suggest, which the ledger must never refuse.
fn settle(edit month: Month, review: Review, line: Line) {
  if not line.is_pending() { return }
  if review.ledger.paid_copy_of(line.expense) is some(original) {
    return month.decide([duplicate(line.id, of: original)])
  }

  fits = review.ledger.fitting(line.expense).values().sum()
  month.decide([if fits == line.expense.amount { approve(line.id) } else { trim(line.id, fits) }])
}

test "what the page suggests is accepted, and whatever is refused has a doubt to explain it" (
  spends: [Spend; 8],
  limits: Pick,
  moves: [Move; 10],
) {
  set_time_limit(120s)
  var month = Month { expenses: spends.map(spend => expense_for(spend)) }
  play(edit month, :set_limits(limits))
  for move in moves {
    play(edit month, move)
    review = Review(month)
    expect review.ledger.open_entries().size == month.decisions.size
    for line in review.lines.filter(one => one.is_pending()) {
      is_over = review.ledger.fitting(line.expense) != line.shares
      if is_over or review.ledger.has_paid_for(line.expense) {
        expect not doubts_about(review, line).is_empty()
      }
    }
  }
}

test "whatever was saved, a claim that's in the queue is never decided unasked" (
  spends: [Spend; 8],
  limits: Pick,
  pick: Pick,
) {
  var month = Month { expenses: spends.map(spend => expense_for(spend)) }
  play(edit month, :set_limits(limits))
  month.decisions = List.filled_by(spends.size, id => approve(id))
  saved = month
  play(edit month, each(Move.reopen(pick), Move.set_limits(pick)))

  stood = saved.ledger().entries.map(entry => entry.decision)
  expect month.decisions.all(decision => stood.has(decision))
  if month.policy != saved.policy {
    expect saved.count_reopened_by(month.policy) == stood.size - month.decisions.size
  }
}

// What a pending claim needs, and the doubts that it has, apart from one that closing may add.
fn outlook(review: Review, line: Line) -> (Bool, Int, List<Doubt>) {
  (
    review.ledger.has_paid_for(line.expense),
    review.ledger.fitting(line.expense).values().sum(),
    doubts_about(review, line).filter(doubt => doubt.kind != :refused_before),
  )
}

fn over_all_months(review: Review) -> (Int, Int, Int) {
  lists = List.filled_by(review.ledger.past.months.size, at => list_of(review, at))
  lines = lists.flat_map(list => list.lines) + list_of(review, none).lines
  expect lines.map(line => line.id).sorted() == review.lines.map(line => line.id)
  (
    lines.sum(one => one.approved()),
    lines.sum(one => one.refused()),
    lines.sum(one => one.pending()),
  )
}

test "closing changes no total, and nothing that a pending claim needs" (
  spends: [Spend; 8],
  rounds: [(Pick, [Move; 3]); 3],
) {
  set_time_limit(120s)
  var month = Month { expenses: spends.map(spend => expense_for(spend)) }
  for (pick, moves) in rounds {
    for move in moves { play(edit month, move) }
    play(edit month, :settle(pick))
    before = Review(month)
    play(edit month, :close)
    after = Review(month)
    expect over_all_months(after) == over_all_months(before)
    expect after.lines.map(line => line.is_closed())
      == before.lines.map(line => not line.is_pending())
    for line in after.lines_in(none) {
      expect outlook(after, line) == outlook(before, before.lines[line.id])
    }
  }
}

test "a closed month's list is the one that it closed with, whatever comes later" (
  rounds: [([Spend; 3], Bool, [Move; 3]); 3],
) {
  set_time_limit(120s)
  var month = Month {}, lists = List<Text>()
  for (spends, is_replaced, moves) in rounds {
    if is_replaced { month.drop_open_lines() }
    merging.add_lines(edit month, spends.map(spend => expense_for(spend)))
    for move in [Move.settle(0), :settle(4), moves[0], :close, moves[1], moves[2]] {
      open = list_of(Review(month), none)
      play(edit month, move)
      if month.past.months.size > lists.size {
        lists.push(details_csv(RepaymentList {
          ..open,
          lines: open.lines.filter(line => not line.is_pending()),
        }))
      }
    }

    review = Review(read_saved(json.encode(month)) else panic("it was just saved"))
    expect List.filled_by(lists.size, at => details_csv(list_of(review, at))) == lists
  }
}

test "the rest is paid as a bill of that amount would be, and no higher limit repays more" (
  spends: [Spend; 8],
  limits: Pick,
  moves: [Move; 6],
  pick: Pick,
  eighths: Pick,
  because: Words?,
) {
  set_time_limit(120s)
  var month = Month { expenses: spends.map(spend => expense_for(spend)) }
  play(edit month, :set_limits(limits))
  for move in moves { play(edit month, move) }
  month.reopen(pick)
  if month.past.has(pick) { return }

  // Copies are left out of this, since they're found by the amount that was claimed.
  cents = month.expenses[pick].amount * eighths / 8 + 1
  var smaller = copy month
  smaller.expenses[pick].amount -= cents
  if [month, smaller].any(one => one.ledger().has_paid_for(one.expenses[pick])) { return }
  cut = take_off(pick, cents, because: because else "")
  smaller.decide([Decision { ..cut, verdict: :approve }]) catch _ {
    expect month.decide([cut]) fails Refusal.rest_over_limit
    return
  }

  month.decide([cut])
  expect month.ledger().spending == smaller.ledger().spending
  expect Review(month).groups == Review(smaller).groups

  for move in [Move.set_limits(7), :approve_clear, :close] {
    play(edit month, move)
    line = Review(month).lines[pick]
    expect line.refused() == cents and line.status() == :part_paid
  }
}

// Besides a move, these can send a claim back to the queue.
type Upset = move(Move) | match_guests | correct_guests(Pick) | replace | reload

fn upset(edit month: Month, how: Upset) {
  match how {
    :move(move) => play(edit month, move)
    :match_guests => merging.add_lines(edit month, [meal("P3 Okafor", 5_00, day: 20)])
    :correct_guests(pick) => if not month.past.has(pick) { month.set_guests(pick, ["P1"]) }
    :replace => if month.past.line_count > 0 { month.drop_open_lines() }
    :reload => month = read_saved(json.encode(month)) else panic("it was just saved")
  }
}

test "whatever happens after a cut, Approve all leaves its claim, which names the last one" (
  spends: [Spend; 8],
  rounds: [(Pick, Pick, [Upset; 2]); 4],
) {
  set_time_limit(120s)
  var month = Month { expenses: spends.map(spend => expense_for(spend)) }, cuts = Map<Size, Int>()
  for edit expense in month.expenses {
    if expense.category == :meal { expense.guests.push("P3") }
  }

  for (pick, dollars, later) in rounds {
    for how in [Upset.move(:take_off(pick, dollars)), later[0], later[1], :move(:reopen(pick))] {
      upset(edit month, how)
      review = Review(month)
      places = places_in(review)
      for line in review.lines {
        if line.status() == :part_paid { cuts[line.id] = line.refused() }
        flags = places[line.id].doubts.filter(doubt => doubt.kind.label == "Taken off before")
        if line.is_pending() and cuts.get(line.id) is some(cents) {
          expect approvals_in(places).all(approval => approval.id != line.id)
          expect flags.size == 1 and flags[0].detail.starts_with(review.money(cents))
        } else {
          expect flags.is_empty()
        }
      }
    }
  }
}

fn people_in(expense: Expense) -> List<Text> {
  [expense.claimant] + expense.guests.filter(_ => expense.category == :meal)
}

test "Approve all pays nothing from the day, place and people of an earlier refusal, which is shown" (
  spends: [Spend; 8],
  limits: Pick,
  moves: [Move; 8],
) {
  set_time_limit(120s)
  var month = Month { expenses: spends.map(spend => expense_for(spend)) }
  play(edit month, :set_limits(limits))
  for move in moves {
    play(edit month, move)
    review = Review(month)
    places = places_in(review)
    for line in review.lines.filter(one => one.is_pending()) {
      flag = places[line.id].doubts.first_where(doubt => doubt.kind == :refused_before)
      for other in review.lines {
        (bill, earlier) = (line.expense, other.expense)
        is_again = other.id < line.id
          and other.status() is :rejected | :trimmed | :part_paid
          and (earlier.date, earlier.merchant) == (bill.date, bill.merchant)
          and people_in(earlier).any(person => people_in(bill).has(person))
        is_closed_copy =
          other.is_closed() and other.approved() == 0 and same_bill.may_be_same_bill(bill, earlier)
        if is_again {
          expect approvals_in(places).all(approval => approval.id != line.id)
        }

        expect (flag?.related.has(other.id) else false) == (is_again or is_closed_copy)
      }
    }
  }
}

data Dinner { host: Few, guests: (Pick?, Pick?), size: Pick }

// Only the first three of the eight people ever claim.
fn one_evening(dinners: [Dinner]) -> Month {
  Month {
    expenses: dinners.map(
      dinner => meal(
        "P{dinner.host}",
        13_01 * (dinner.size + 1),
        guests: [dinner.guests.0, dinner.guests.1].filter_map(guest => guest.map(who => "P{who}")),
        at: "Place {dinner.size}",
      )
    ),
  }
}

test "a meal that Approve all pays would fit without the guests who aren't claimants" (
  dinners: [Dinner; 4],
  moves: [Move; 4],
) {
  set_time_limit(120s)
  var month = one_evening(dinners)
  claimants = month.expenses.map(expense => expense.claimant)
  for move in moves {
    play(edit month, move)
    approvals = approvals_in(places_in(Review(month)))
    for approval in approvals {
      var rest = copy month
      rest.decide(approvals.filter(other => other != approval))
      paid = month.expenses[approval.id]
      struck = Expense { ..paid, guests: paid.guests.filter(guest => claimants.has(guest)) }
      expect rest.ledger().fitting(struck).values().sum() == paid.amount
    }
  }
}

// A slow model of "Check the guests", from README.md. It deals each meal's cents out in turn.
fn day_without_outsiders(person: Text, lines: [Line]) -> Int {
  lines.sum(line => {
    var diners: List<Text> = [line.expense.claimant]
    for guest in line.expense.guests {
      if not diners.has(guest) and has_claimed(guest, lines) { diners.push(guest) }
    }

    turn = diners.find(person) else return 0
    paid = line.entry?.paid.map((allowance, cents) => (allowance.person, cents)) else []
    max(
      (line.standing() - turn).ceil_div(diners.size),
      paid.sum(((diner, cents)) => if diner == person { cents } else { 0 }),
    )
  })
}

fn has_claimed(person: Text, lines: [Line]) -> Bool {
  lines.any(line => line.expense.claimant == person)
}

test "the guests are to be checked on just the meals that the model says, after any other doubt" (
  dinners: [Dinner; 4],
  moves: [Move; 4],
) {
  set_time_limit(120s)
  var month = one_evening(dinners)
  for move in moves {
    play(edit month, move)
    review = Review(month)
    for line in review.lines {
      diners = [line.expense.claimant] + line.expense.guests
      is_flagged = line.is_pending()
        and diners.any(diner => not has_claimed(diner, review.lines))
        and diners.any(diner => day_without_outsiders(diner, review.lines) > month.policy.meal)
      found = doubts_about(review, line)
      expect found.find_where(doubt => doubt.kind == :check_guests)
        == if is_flagged { found.size - 1 } else { none }
    }
  }
}
