// What the manager is writing about each claim, and the buttons' work of turning it into a
// decision.
import ./desk
import ./rules/decision { Decision, Verdict, written }
import ./rules/expense { Expense }
import ./rules/line { Line }

pub data Note {
  text: Text = "",
  is_separate_bill: Bool = false,
  answer: Text = "",
  problem: Text = "",
}

// The expense is part of the key, so that a note can't pass to another month's claim.
var notes = Map<(Size, Expense), Note>()

pub fn claim_key_of(line: Line) -> (Size, Expense) {
  (line.id, Expense { ..line.expense, guests: [] })
}

pub fn note_on(line: Line) -> Note { @notes.get(claim_key_of(line)) else Note {} }

pub fn write(line: Line, text: Str) {
  @notes[claim_key_of(line)] = Note { ..note_on(line), text, problem: "" }
}

pub fn mark_separate(line: Line, is_separate_bill: Bool) {
  @notes[claim_key_of(line)] = Note { ..note_on(line), is_separate_bill, problem: "" }
}

pub fn write_answer(line: Line, answer: Str) {
  @notes[claim_key_of(line)] = Note { ..note_on(line), answer }
}

// How much of a bill would go over a limit, if it were approved now.
pub fn excess(bill: Expense) -> Int { bill.amount - desk.review.ledger.most_that_fits(bill) }

pub fn decide(line: Line, verdict: Verdict, duplicate_of: Size? = none) {
  submit(line, verdict, duplicate_of: duplicate_of) catch refusal {
    complain(line, refusal.message)
  }
}

// Fails if the ledger refuses, for the caller to say why.
pub fn submit(line: Line, verdict: Verdict, duplicate_of: Size? = none) {
  note = note_on(line)
  preface = duplicate_of.map(id => same_bill_as(desk.review.lines[id])) else ""
  decision = Decision {
    id: line.id,
    verdict,
    reason: written("{preface} {note.text}"),
    is_exception: verdict.approves_rest()
      and verdict.rest(line.expense) is some(rest)
      and excess(rest) > 0,
    is_separate_bill: note.is_separate_bill and desk.review.ledger.has_paid_for(line.expense),
    duplicate_of,
  }

  if desk.decide(decision) { @notes.swap_remove(claim_key_of(line)) }
}

fn same_bill_as(original: Line) -> Text {
  "The same bill as claim {original.number()} from {original.expense.claimant}."
}

pub fn trim(line: Line) {
  most = desk.review.ledger.most_that_fits(line.expense)
  if most < line.expense.amount { decide(line, :trim(most)) }
}

pub fn ask(line: Line) {
  if line.status() == :asked { return }
  question = written(note_on(line).text) else return complain(line, "Write your question first.")
  if desk.ask(line.id, question) { @notes.swap_remove(claim_key_of(line)) }
}

pub fn save_answer(line: Line) {
  if desk.answer(line.id, written(note_on(line).answer) else return) { write_answer(line, "") }
}

fn complain(line: Line, problem: Str) {
  @notes[claim_key_of(line)] = Note { ..note_on(line), problem }
  Window.focus("note")
}
