// The page's state: the saved month, and the claim that the manager is looking at.
import storage
import ./loading/merging
import ./rules/expense { Expense }
import ./rules/month { Month }
import ./rules/queue
import ./rules/review { Review }

live saved = storage.slot("month", Month {})

// With none, the queue chooses.
var chosen: Size? = none

pub live review = Review(@saved.value)
pub live places = queue.places_in(@review)

pub live current: Size? = if @chosen is some(id) and id < @places.size {
  id
} else {
  queue.next_to_review(@places)
}

pub fn money(cents: Int) -> Text { @review.money(cents) }

pub fn show(id: Size) { @chosen = id }

pub fn start_month(expenses: [Expense]) {
  @saved.set(Month { policy: @review.policy(), expenses: merging.new_lines([], expenses) })
  @chosen = none
}
