// Which parts of the page are open.
import ./desk

pub table Screen | label: Str {
  review         | "Review"
  allowances     | "Allowances"
  all_claims     | "All claims"
  repayment      | "Repayment"
  past_months    | "Past months"
}

// What "Past months" shows: all of them, one month's list, or one of its claims.
pub type Reading = months | month(at: Size) | closed_claim(id: Size)

pub type Popup = limits | loader | closing | shortcuts

var chosen = Screen.review
pub var reading = Reading.months
pub var popup: Popup? = none

// Only a screen that has something to show is offered.
pub live screens = Screen.all.filter(one => match one {
  :review => true
  :past_months => desk.has_past
  else => not desk.open_lines.is_empty()
})

pub live screen = if @screens.has(@chosen) { @chosen } else { Screen.review }

pub fn go_to(wanted: Screen) {
  @chosen = wanted
  @reading = :months
}

pub fn go_to_past(wanted: Reading) {
  @chosen = :past_months
  @reading = wanted
  Window.focus("past")
  Window.scroll_into_view("past-top")
}

pub fn go_to_claim(id: Size) {
  if desk.books.past.has(id) { return go_to_past(:closed_claim(id)) }
  @chosen = :review
  desk.show(id)
}

pub fn open(wanted: Popup) { @popup = wanted }

pub fn close() { @popup = none }
