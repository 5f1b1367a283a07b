// The page's state: the saved books, their history, and the claim that the manager is looking at.
import storage
import extra/undo
import widgets/toasts
import ./loading/merging
import ./loading/sheet { Sheet }
import ./loading/spelling
import ./rules/books { Books, read_saved }
import ./rules/decision { Decision, Words }
import ./rules/expense { Expense, Policy }
import ./rules/past { Past }
import ./rules/queue
import ./rules/review { Review }

// Long enough to see the stamp, and for a double click not to land on the next claim.
const stamp_time = 700ms

// Undo goes back to the claim that was changed, so that its effect can be seen.
data Step { books: Books, shown: Size? }

var history = undo.History<Step>.new(max_steps: 100)

live saved =
  storage.slot("month", Books {}, from_text: read_saved, on.outside_change: @history.clear())

// With none, the queue chooses.
var chosen: Size? = none

pub live books = @saved.value
pub live review = Review(@books)
pub live open_lines = @review.lines_in(none)
pub live places = queue.places_in(@review)

pub live current: Size? = if @chosen is some(id) and id < @places.size and not @books.past.has(id) {
  id
} else {
  queue.next_to_review(@places)
}

pub live has_past = not @books.past.months.is_empty()
pub live is_unreadable = @saved.is_unreadable
pub live can_undo = @history.can_undo()
pub live can_redo = @history.can_redo()
pub live is_moving_on = move_on.running

pub fn money(cents: Int) -> Text { @review.money(cents) }

pub fn name_of(closed_month: Size) -> Text { @books.past.months[closed_month].name }

pub fn show(id: Size?) {
  move_on.stop()
  turn_to(id)
}

pub fn skip() {
  show(queue.next_to_review(@places, after: @current else return))
}

action move_on(from: Size) {
  restart if running

  @chosen = from
  await sleep(stamp_time)
  turn_to(queue.next_to_review(@places, after: from))
}

fn turn_to(id: Size?) {
  @chosen = id
  Window.focus("claim")
  if @current is some(shown) { Window.scroll_into_view("stub-{shown + 1}") }
  Window.scroll_into_view("receipt")
}

// Every change to the books comes through here. If it fails, nothing is saved.
// A tab that's frozen misses what another one saves, so a change is only made to the books that the
// manager saw. Returns false if they have to look again first.
fn change<E>(make_change: fn(edit Books) fails E) -> Bool fails E {
  seen = @saved.value
  @saved.read_again()
  if @saved.value != seen {
    toasts.show(
      "The month was changed in another tab, so that wasn’t saved. Look again.",
      kind: :error,
    )
    return false
  }

  var step = Step { books: seen, shown: @current }
  @history.change(edit step, it => make_change(edit it.books))
  @saved.set(step.books)
  true
}

pub type Direction = back | forward

pub fn travel(direction: Direction) {
  @saved.read_again()
  var step = Step { books: @saved.value, shown: @current }
  has_moved = if direction == :back { @history.undo(edit step) } else { @history.redo(edit step) }
  if not has_moved { return }
  @saved.set(step.books)
  show(step.shown)
}

pub fn decide(decision: Decision) -> Bool {
  if not change(it => it.decide([decision])) { return false }
  move_on(decision.id)
  true
}

pub fn approve_clear_claims() {
  decisions = queue.approvals_in(@places)
  is_made = change(it => it.decide(decisions)) catch refusal {
    return toasts.show(refusal.message, kind: :error)
  }

  if not is_made { return }
  toasts.show("Approved {decisions.size.with_noun("claim", "claims")}.", kind: :success)
  if decisions.any(decision => decision.id == @chosen) { show(none) }
}

pub fn reopen(id: Size) {
  decided = @review.ledger.entries.map(entry => entry.decision)
  if not change(it => it.reopen(id)) { return }
  others = decided.filter(one => one.id != id and @review.lines[one.id].is_pending())
  duplicates = others.count(one => one.original() is not none)
  if duplicates > 0 {
    claims = others.size.with_noun("other claim", "other claims")
    toasts.show(
      "That sent {claims} back to the queue, including {duplicates.with_noun("duplicate", "duplicates")}."
    )
  } else if others.size > 0 {
    toasts.show(
      "That made room for {others.size.with_noun("trimmed claim", "trimmed claims")}, now back in the queue."
    )
  }
}

pub fn ask(id: Size, question: Words) -> Bool {
  if not change(it => it.ask(id, question)) { return false }
  show(id)
  true
}

pub fn answer(id: Size, text: Words) -> Bool { change(it => it.answer(id, text)) }

pub fn set_guests(id: Size, guests: [Text]) {
  typed = Expense { ..@books.expenses[id], guests }
  respelled = spelling.respell([typed], @books.expenses)[0]
  if change(it => it.set_guests(id, respelled.guests)) { show(id) }
}

pub fn set_policy(policy: Policy) -> Bool { change(it => it.set_policy(policy)) }

pub fn close_month(name: Str) -> Bool { change(it => it.close_month(name)) }

pub fn start_month(found: Sheet) -> Bool {
  is_made = change(it => {
    it.drop_open_lines()
    merging.add_lines(edit it, found)
  })

  if not is_made { return false }
  show(none)
  true
}

pub fn start_over() -> Bool {
  change(it => it = Books { policy: it.policy, past: Past(), take_offs: [] })
}

pub fn add_lines(found: Sheet) -> Bool {
  decided_before = @review.ledger.entries.size
  is_made = change(it => merging.add_lines(edit it, found))
  if not is_made { return false }
  reopened = decided_before - @review.ledger.entries.size
  if reopened > 0 {
    toasts.show(
      "A guest was matched to a new claimant, so {reopened.with_noun("claim", "claims")} went back to the queue."
    )
  }

  true
}
