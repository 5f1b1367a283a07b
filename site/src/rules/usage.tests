import ./books { Books }
import ./decision { Decision }
import ./examples { approve, march, meal, reject }
import ./expense { Expense }

// Cy bought lunch, and was a guest at a dinner that Ana and Ben have both claimed.
fn approved_and_pending_for_cy(decisions: List<Decision>, in_view: Size? = none) -> (Int, Int) {
  expenses: List<Expense> = [
    meal("Cy", 10_00, at: "Deli"),
    meal("Ana", 90_00, guests: ["Ben", "Cy"]),
    meal("Ben", 99_00, guests: ["Ana", "Cy"]),
  ]
  allowance = Allowance { category: :meal, person: "Cy", day: march(2).day_number() }
  usage = usage_of(Review(Books { expenses, decisions }), allowance, in_view: in_view)
  (usage.approved(), usage.pending())
}

test "a dinner that's claimed twice counts once against a guest" {
  expect approved_and_pending_for_cy([]) == (0, 43_00)
  expect approved_and_pending_for_cy([], in_view: 1) == (0, 40_00)
  expect approved_and_pending_for_cy([approve(1)]) == (30_00, 10_00)
  expect approved_and_pending_for_cy([reject(2)]) == (0, 40_00)
  expect approved_and_pending_for_cy([reject(1), reject(2)]) == (0, 10_00)
}

test "the second copy's own view shows what paying it would add" {
  expect approved_and_pending_for_cy([approve(1)], in_view: 2) == (30_00, 43_00)
}
