// Which parts of the page are open.
import ./desk

pub table Screen | label: Str {
  review         | "Review"
  allowances     | "Allowances"
  all_claims     | "All claims"
  repayment      | "Repayment"
}

pub type Popup = limits | loader | closing | shortcuts

pub var screen = Screen.review
pub var popup: Popup? = none

pub fn go_to(wanted: Screen) { @screen = wanted }

pub fn go_to_claim(id: Size) {
  @screen = :review
  desk.show(id)
}

pub fn open(wanted: Popup) { @popup = wanted }

pub fn close() { @popup = none }
