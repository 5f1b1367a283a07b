import json
import ../loading/files { load }
import ./books { read_saved }
import ./doubts { doubts_about }
import ./doubts/doubt { Doubt }
import ./playing { Move, Pick, Spend, expense_for, play }
import ./repayment { RepaymentList, details_csv, list_of }

// What a pending claim needs, and the doubts that it has, apart from one that closing may add.
fn outlook(review: Review, line: Line) -> (Bool, Int, List<Doubt>) {
  (
    review.ledger.has_paid_for(line.expense),
    review.ledger.most_that_fits(line.expense),
    doubts_about(review, line).filter(doubt => doubt.kind != :refused_before),
  )
}

fn over_all_months(review: Review) -> (Int, Int, Int) {
  lists = List.filled_by(review.ledger.past.months.size, at => list_of(review, at))
  lines = lists.flat_map(list => list.lines) + list_of(review, none).lines
  expect lines.map(line => line.id).sorted() == review.lines.map(line => line.id)
  (
    lines.sum(one => one.approved()),
    lines.sum(one => one.refused()),
    lines.sum(one => one.pending()),
  )
}

test "closing changes no total, and nothing that a pending claim needs" (
  spends: [Spend; 8],
  rounds: [(Pick, [Move; 3]); 3],
) {
  set_time_limit(120s)
  var books = Books { expenses: spends.map(spend => expense_for(spend)) }
  for (pick, moves) in rounds {
    for move in moves { play(edit books, move) }
    play(edit books, :settle(pick))
    before = Review(books)
    play(edit books, :close)
    after = Review(books)
    expect over_all_months(after) == over_all_months(before)
    expect after.lines.map(line => line.is_closed())
      == before.lines.map(line => not line.is_pending())
    for line in after.lines_in(none) {
      expect outlook(after, line) == outlook(before, before.lines[line.id])
    }
  }
}

test "a closed month's list is the one that it closed with, whatever comes later" (
  rounds: [([Spend; 3], Bool, [Move; 3]); 3],
) {
  set_time_limit(120s)
  var books = Books {}, lists = List<Text>()
  for (spends, is_replaced, moves) in rounds {
    if is_replaced { books.drop_open_lines() }
    load(edit books, spends.map(spend => expense_for(spend)))
    for move in [Move.settle(0), :settle(4), moves[0], :close, moves[1], moves[2]] {
      open = list_of(Review(books), none)
      play(edit books, move)
      if books.past.months.size > lists.size {
        lists.push(details_csv(RepaymentList {
          ..open,
          lines: open.lines.filter(line => not line.is_pending()),
        }))
      }
    }

    review = Review(read_saved(json.encode(books)) else panic("it was just saved"))
    expect List.filled_by(lists.size, at => details_csv(list_of(review, at))) == lists
  }
}
