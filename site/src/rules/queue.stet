// The order in which claims come to the manager.
import ./books { Books }
import ./decision { Decision, TakeOff }
import ./doubts { doubts_about }
import ./doubts/doubt { Doubt }
import ./expense { Expense }
import ./grounds { are_right, is_beyond_doubt }
import ./line { Line }
import ./outsiders { weight_without_outsiders }
import ./proofs/sums { sum_le_apart_from, sum_within }
import ./review { Review, counts_with, standing_with }
import ./same_bill
import ./shares { Allowance, draws_on }
import ./terms { Terms, is_pending, share }
import ./usage { weight_on }

part proofs/queue

pub table Pile | label: Str {
  doubtful     | "Needs a look"
  clear        | "No doubts"
  asked        | "Waiting for an answer"
  decided      | "Decided"
  closed       | "Closed"
}

pub data Place { key id: Size, pile: Pile, doubts: List<Doubt> }

pub spec fn are_places_in(review: Review, places: [Place]) -> Bool {
  places.size == review.lines.size
    and every id, place in places { is_place_of(review, review.lines[id], place) }
}

// "No doubts" has just the pending claims that have no doubt and were never questioned. A closed
// claim is out of the queue, and nothing is doubted about it.
spec fn is_place_of(review: Review, line: Line, place: Place) -> Bool {
  if line.is_closed() {
    return place.id == line.id and place.pile == :closed and place.doubts.is_empty()
  }

  place.id == line.id
    and are_right(place.doubts, review, line)
    and (place.pile == :clear)
      == (line.is_pending() and place.doubts.is_empty() and line.questions.is_empty())
    and (place.pile == :decided) == not line.is_pending()
    and place.pile != :closed
}

// Returns each claim's place, in the order of their ids.
pub fn places_in(review: Review) -> List<Place> {
  claim are_places_in(review, result)

  review.lines.map(line => {
    found = if line.is_closed() { [] } else { doubts_about(review, line) }
    Place { id: line.id, pile: pile_for(line, found), doubts: found }
  })
}

fn pile_for(line: Line, found: [Doubt]) -> Pile {
  if line.is_closed() { return :closed }
  match line.status() {
    // An answer has to be read, so a claim that was questioned is never approved in bulk.
    :waiting => if found.is_empty() and line.questions.is_empty() { :clear } else { :doubtful }
    :asked => :asked
    :approved | :trimmed | :part_paid | :rejected => :decided
  }
}

// The decisions that "Approve all" makes. They give no reason, so none can go over a limit.
pub fn approvals_in(places: [Place]) -> List<Decision> {
  claim result
    == places.filter(place => place.pile == :clear).map(place => plain_approval(place.id))

  places
    .filter(place => place.pile == :clear)
    .map(place => Decision { id: place.id, verdict: :approve })
}

spec fn plain_approval(id: Size) -> Decision { Decision { id, verdict: :approve, reason: none } }

pub proof fn approve_all_always_succeeds(books: Books) {
  claim if Review(books) returns review
      and places_in(review) returns places
      and approvals_in(places) returns approvals {
    books.accepts(approvals)
  }

  if Review(books) returns review
      and places_in(review) returns places
      and approvals_in(places) returns approvals {
    clear_claims_stand(review, places, approvals)
  }
}

// Deciding adds to the take-offs, and every other change keeps those of the claims that it keeps.
pub proof fn approve_all_pays_no_claim_with_a_take_off(books: Books, taken: TakeOff) {
  require books.take_offs.has(taken)
  claim if Review(books) returns review
      and places_in(review) returns places
      and approvals_in(places) returns approvals {
    every approval in approvals { approval.id != taken.id }
  }

  if Review(books) returns review and places_in(review) returns places and taken.id < places.size {
    prove review.lines[taken.id].take_offs.has(taken)
    prove places[taken.id].pile != :clear
  }
}

// Nor does it pay what may be all or part of an earlier bill that stands rejected or cut.
pub proof fn no_clear_claim_follows_a_refusal(review: Review, places: [Place], line: Line) {
  require are_places_in(review, places) and review.holds(line) and places[line.id].pile == :clear
  claim every earlier in review.lines[..line.id] {
    earlier.refused() == 0 or not same_bill.may_be_same_visit(line.expense, earlier.expense)
  }
}

// "Approve all" pays no meal that only fits thanks to a guest who isn't a claimant. With such
// guests `struck` off it would still fit, even if every other pending meal were paid too.
pub proof fn no_clear_meal_needs_an_outsider(
  review: Review,
  places: [Place],
  line: Line,
  struck: Expense,
) {
  require are_places_in(review, places) and review.holds(line) and places[line.id].pile == :clear
  require line.expense.category == :meal and struck != line.expense
  require struck == Expense { ..line.expense, guests: struck.guests }
  require struck.guests == line.expense.guests.filter(guest => grounds.is_claimant(review, guest))
  claim every allowance: Allowance {
    others = grounds.asked_at_most(review, allowance) - line.share(allowance)
    if draws_on(struck, allowance) { others + share(struck, allowance) <= review.policy().meal }
  } by {
    if draws_on(struck, allowance) { fits_without_outsiders(review, line, struck, allowance) }
  }
}

// The manager is never refused an approval without being shown why.
pub proof fn a_refusal_has_a_doubt(review: Review, line: Line, found: [Doubt]) {
  require review.holds(line) and line.is_pending() and are_right(found, review, line)
  claim review.ledger.terms().allows(review.ledger.decisions(), plain_approval(line.id))
    or not found.is_empty()

  if found.is_empty() { approval_stands(review, [], plain_approval(line.id)) }
}

// Doubtful claims come first. Within a pile, this goes on from `after`, and then starts over.
pub fn next_to_review(places: [Place], after: Int = -1) -> Size? {
  waiting = places.filter(place => place.pile is :doubtful | :clear)
  waiting.min_by(place => (Int(place.pile), place.id <= after, place.id))?.id
}

test "doubtful claims come first, and those that were skipped come round again" {
  piles = [Pile.clear, :doubtful, :decided, :asked, :doubtful]
  places = List.filled_by(5, id => Place { id, pile: piles[id], doubts: [] })
  expect next_to_review(places, after: each(-1, 4)) == 1
  expect next_to_review(places, after: 2) == 4
  expect next_to_review(places[2..4]) is none
}
