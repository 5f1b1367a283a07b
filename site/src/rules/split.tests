// Decides generated purchases in any order, beside a slow model that's written from README.md.
import ./books { Books }
import ./examples { approve, purchase, reject, take_off, trim }
import ./ledger { Refusal }
import ./queue { approvals_in, places_in }
import ./review { Review }
import ./usage { usages_for }

const limit = 500_00

type Pick = Int where 0 <= it <= 6
data Buy { is_by_ana: Bool, day: Pick, size: Pick }

type Move =
  | settle(Pick)
  | excuse(Pick)
  | refuse(Pick)
  | take_off(Pick)
  | reopen(Pick)
  | approve_all
  | close

// `paid` is none while a purchase is pending.
data Part { id: Size, buy: Buy, amount: Int, paid: Int? }

fn parts_in(buys: [Buy], books: Books) -> List<Part> {
  Review(books).lines.map(line => Part {
    id: line.id,
    buy: buys[line.id],
    amount: line.expense.amount,
    paid: line.entry?.repays(),
  })
}

fn group_of(own: Part, parts: [Part]) -> List<Part> {
  if own.paid == 0 { return [] }
  parts.filter(part => {
    days = if part.buy.is_by_ana == own.buy.is_by_ana { 2 } else { 0 }
    part.paid != 0 and (part.buy.day - own.buy.day).abs() <= days
  })
}

fn paid_in(group: [Part]) -> Int { group.sum(part => part.paid else 0) }

// This is negative if a group is over the limit already.
fn left_for(own: Part, parts: [Part]) -> Int {
  var left = limit - paid_in(group_of(own, parts))
  for other in parts {
    group = group_of(other, parts)
    if other.paid is not none and group.has(own) { left = min(left, limit - paid_in(group)) }
  }

  left
}

fn split_with(own: Part, parts: [Part]) -> List<Size> {
  crossed = parts
    .map(other => group_of(other, parts))
    .filter(group => group.has(own) and group.sum(part => part.paid else part.amount) > limit)
  parts.filter(part => part != own and crossed.any(group => group.has(part))).map(part => part.id)
}

fn play(edit books: Books, parts: [Part], move: Move) {
  match move {
    :settle(id) | :excuse(id) | :refuse(id) | :take_off(id) if parts[id].paid is not none => {}
    :settle(id) if parts[id].amount <= left_for(parts[id], parts) => books.decide([approve(id)])
    :settle(id) => {
      expect books.decide([approve(id)]) fails Refusal.over_limit
      books.decide([trim(id, max(0, left_for(parts[id], parts)))])
    }
    :excuse(id) => books.decide([approve(id, because: "Agreed")])
    :refuse(id) => books.decide([reject(id)])
    :take_off(id) if parts[id].amount - 70_00 <= left_for(parts[id], parts) =>
      books.decide([take_off(id, 70_00)])
    :take_off(id) => expect books.decide([take_off(id, 70_00)]) fails Refusal.rest_over_limit
    :reopen(id) => books.reopen(id)
    :approve_all => books.decide(approvals_in(places_in(Review(books))))
    // The model knows nothing of months, since a closed purchase counts just as an open one does.
    :close => if not books.decisions.is_empty() {
      books.close_month("Month {books.past.months.size}")
    }
  }
}

test "in any order, the flags, the trims and the need for a reason follow the groups" (
  buys: [Buy; 7],
  moves: [Move; 10],
) {
  set_time_limit(120s)

  // The odd cents keep any two from looking like one bill.
  var books = Books {
    expenses: List.filled_by(buys.size, id => {
      buy = buys[id]
      purchase(
        if buy.is_by_ana { "Ana" } else { "Ben" },
        90_00 + 35_00 * buy.size + id,
        day: 1 + buy.day,
      )
    }),
  }

  for move in moves {
    earlier = parts_in(buys, books)
    play(edit books, earlier, move)
    parts = parts_in(buys, books)
    review = Review(books)
    for place in places_in(review) {
      own = parts[place.id]
      if own.paid is none {
        others = split_with(own, parts)
        expect place.doubts.any(doubt => doubt.kind == :split_purchase) == not others.is_empty()
        about_groups = place.doubts.filter(doubt => doubt.kind != :refused_before)
        expect about_groups.flat_map(doubt => doubt.others(review, review.lines[own.id])).sorted()
          == others
        expect usages_for(review, review.lines[own.id]).map(usage => usage.left())
          == [left_for(own, parts)]
      } else if move == :approve_all
          and group_of(own, parts).any(part => part != earlier[part.id]) {
        expect paid_in(group_of(own, parts)) <= limit
      }
    }
  }
}
