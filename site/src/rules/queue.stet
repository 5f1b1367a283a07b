// The order in which claims come to the manager.
import ./doubts { Doubt, doubts_about }
import ./line { Line }
import ./review { Review }

pub table Pile | label: Str {
  doubtful     | "Needs a look"
  clear        | "No doubts"
  asked        | "Waiting for an answer"
  decided      | "Decided"
}

pub data Place { key id: Size, pile: Pile, doubts: List<Doubt> }

// Returns each claim's place, in the order of their ids.
pub fn places_in(review: Review) -> List<Place> {
  review.lines.map(line => {
    found = doubts_about(review, line)
    Place { id: line.id, pile: pile_for(line, found), doubts: found }
  })
}

fn pile_for(line: Line, found: [Doubt]) -> Pile {
  match line.status() {
    // An answer has to be read, so a claim that was questioned is never approved in bulk.
    :waiting => if found.is_empty() and line.questions.is_empty() { :clear } else { :doubtful }
    :asked => :asked
    :approved | :trimmed | :rejected => :decided
  }
}

// Doubtful claims come first. Within a pile, this goes on from `after`, and then starts over.
pub fn next_to_review(places: [Place], after: Int = -1) -> Size? {
  waiting = places.filter(place => place.pile is :doubtful | :clear)
  waiting.min_by(place => (Int(place.pile), place.id <= after, place.id))?.id
}

test "doubtful claims come first, and those that were skipped come round again" {
  piles = [Pile.clear, :doubtful, :decided, :asked, :doubtful]
  places = List.filled_by(5, id => Place { id, pile: piles[id], doubts: [] })
  expect next_to_review(places, after: each(-1, 4)) == 1
  expect next_to_review(places, after: 2) == 4
  expect next_to_review(places[2..4]) is none
}
