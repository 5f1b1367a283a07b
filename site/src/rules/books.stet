// The books are everything that's saved: the limits, the open month and all the closed ones. The
// open month only lists its decisions, and they count once the ledger has accepted them, so not
// even books that were edited by hand can break the rules.
import json { Json }
import ./change { Change, loses_original }
import ./closing
import ./decision { Decision, TakeOff, Words, take_offs_in, written }
import ./expense { Expense, Policy }
import ./ledger { Ledger, restored }
import ./past { ClosedMonth, Past }
import ./terms { Terms }

pub data Question { id: Size, text: Words, answer: Words? = none }

pub data Books {
  policy: Policy = Policy {},
  // The expenses and the questions are those of every month, and the decisions just the open one's.
  expenses: List<Expense> = [],
  decisions: List<Decision> = [],
  questions: List<Question> = [],
  past: Past = Past(),
  // All that has been taken off any month's claims, whether or not it stands. The oldest is first.
  take_offs: List<TakeOff> = [],
}

// Browsers have the take-offs saved under this name.
pub Books is Json { take_offs as "cuts" }

pub proof fn reads_back_as_saved(books: Books) {
  claim json.try_decode<Books>(json.encode(books)) == books
}

// A closed claim that's damaged makes it all unreadable, since dropping one could repay it twice.
pub fn read_saved(text: Str) -> Books? {
  claim if result is some(read) {
    every taken in take_offs_in(read.decisions) { read.take_offs.has(taken) }
  }

  var books = try json.try_decode<Books>(text)

  // An earlier version kept a take-off only in its decision.
  books.take_offs += take_offs_in(books.decisions).filter(taken => not books.take_offs.has(taken))
  is_whole = books.past.line_count <= books.expenses.size
    and books.past.claims.all((id, closed) => restored(books.expenses[id], closed) is not none)
  if is_whole { books } else { none }
}

pub spec fn Books.terms(self) -> Terms {
  Terms { policy: @policy, expenses: @expenses, past: @past }
}

pub spec fn Books.standing(self) -> [Decision] { @terms().standing(@decisions) }

// Replays the decisions. It keeps every one that still stands, in order, and no other.
pub fn Books.ledger(self) -> Ledger {
  claim result.expenses == @expenses and result.spending.policy == @policy
  claim identical(result.past, @past) and @past.line_count <= @expenses.size
  claim result.decisions() == @past.decisions() + @standing()

  var replayed = Ledger(@policy, @expenses, past: @past)
  for at, decision in @decisions {
    // The ledger accepts just what the terms allow, so the two keep in step.
    invariant replayed.decisions() == @past.decisions() + @terms().standing(@decisions[..at])

    _ = replayed.decide(decision) catch _ {}
  }

  replayed
}

// The ledger before any of the open month's decisions.
pub fn Books.closed_ledger(self) -> Ledger { Ledger(@policy, @expenses, past: @past) }

pub fn Books.closed_expenses(self) -> List<Expense> {
  @past.claims.keys().sorted().map(id => @expenses[id])
}

pub spec fn Books.accepts(self, decisions: [Decision]) -> Bool {
  every at, decision in decisions {
    @terms().allows(@past.decisions() + @standing() + decisions[..at], decision)
  }
}

// Makes all of the decisions, or else none.
pub fn Books.decide(edit self, decisions: [Decision]) {
  spec made = (old self).standing()
  claim succeeds == (old self).accepts(decisions)
  claim if fails { identical(self, old self) }

  // They're kept after those that stood, a replay finds them all, and each take-off is remembered.
  claim if succeeds { @decisions == made + decisions and @standing() == @decisions }
  claim if succeeds { @take_offs == old @take_offs + take_offs_in(decisions) }
  claim self == Books { ..old self, decisions: @decisions, take_offs: @take_offs }
    and @keeps_closed(old self)

  var checked = @ledger()
  for at, decision in decisions {
    invariant checked.decisions() == @past.decisions() + @standing() + decisions[..at]

    checked.decide(decision)
  }

  proof terms.replay_keeps_all(@terms(), made + decisions)
  @decisions = checked.open_entries().map(entry => entry.decision)
  @take_offs += take_offs_in(decisions)
}

// Whether each month that was closed `earlier` still has just the same claims.
pub spec fn Books.keeps_closed(self, earlier: Books) -> Bool {
  @past.keeps(earlier.past)
    and every id, _ in earlier.past.claims { @expenses.get(id) == earlier.expenses.get(id) }
}

// What every change promises. It decides nothing, drops what it reopens, and leaves alone the
// closed months, the questions, the take-offs and every decision that it has no cause to undo.
pub spec fn Books.is_revision_of(self, earlier: Books, reopened: Size?) -> Bool {
  made = Change { before: earlier.terms(), after: @terms(), reopened }
  @questions == earlier.questions
    and @take_offs == earlier.take_offs
    and identical(@past, earlier.past)
    and @keeps_closed(earlier)
    and @standing() == @decisions
    and made.spares_the_rest(earlier.standing(), @decisions)
    and every decision in @decisions {
      earlier.standing().has(decision) and not made.reopens(decision)
    }
}

// This also reopens a later trim that now has more room, and the duplicates of whatever goes back,
// so that nobody is left short.
pub fn Books.reopen(edit self, id: Size) {
  claim @is_revision_of(old self, id)
  claim @policy == old @policy and @expenses == old @expenses
  claim every decision in (old self).standing() {
    if decision.verdict is not :trim(_) {
      @decisions.has(decision)
        == (decision.id != id and not loses_original(decision, (old self).standing(), @decisions))
    }
  }

  spec stood = @standing()
  @revise(@policy, @expenses, reopened: id)
  proof change.duplicates_keep_originals(@terms(), stood, @decisions)
}

pub fn Books.set_policy(edit self, policy: Policy) {
  // What the closed months paid is in the currency that they had.
  require @past.months.is_empty() or policy.currency == @policy.currency
  claim @is_revision_of(old self, none)
  claim @policy == policy and @expenses == old @expenses
  claim @decisions == @terms().standing((old self).standing())

  // Nothing is reopened in a category whose limit is the same, except a duplicate with its
  // original.
  claim every decision in (old self).standing() {
    category = @expenses[decision.id].category
    if policy.limit(category) == (old @policy).limit(category) {
      @decisions.has(decision) or loses_original(decision, (old self).standing(), @decisions)
    }
  }

  // Raising a limit never brings what was taken off a claim back to be approved.
  claim every decision in (old self).standing() {
    category = @expenses[decision.id].category
    if decision.verdict is :take_off(_, _)
        and policy.limit(category) >= (old @policy).limit(category) {
      @decisions.has(decision)
    }
  }

  spec before = self
  @revise(policy, @expenses)
  spec made = Change { before: before.terms(), after: @terms(), reopened: none }
  proof filter_all(before.standing(), decision => not made.reopens(decision))
  proof change.same_limit_keeps_all(made, before.standing(), @decisions)
}

// The claim is reopened, since any decision was about other shares.
pub fn Books.set_guests(edit self, id: Size, guests: [Text]) {
  require not @past.has(id)
  claim @is_revision_of(old self, id)
  claim @policy == old @policy
  claim @expenses == (old @expenses).with_item_at(id, Expense { ..(old @expenses)[id], guests })

  // The page only offers this for a pending claim, and then no decision changes.
  claim if terms.is_pending((old self).standing(), id) { @decisions == (old self).standing() }

  spec before = self
  var corrected = @expenses
  corrected[id].guests = guests
  @revise(@policy, corrected, reopened: id)
  proof change.no_cause_keeps_all(
    Change { before: before.terms(), after: @terms(), reopened: id },
    before.standing(),
  )
}

// A line that's changed is reopened unless it was rejected, and so are its duplicates.
pub fn Books.set_expenses(edit self, take expenses: List<Expense>) {
  require expenses.size >= @expenses.size
  proved require every id, _ in @past.claims { expenses.get(id) == @expenses.get(id) }
  claim @is_revision_of(old self, none)
  claim @policy == old @policy and @expenses == old expenses

  @revise(@policy, expenses)
}

// If a decision that no longer stands were kept, a change could bring it back unasked. Books that
// were saved under earlier rules may start with some.
fn Books.revise(
  edit self,
  take policy: Policy,
  take expenses: List<Expense>,
  reopened: Size? = none,
) {
  require expenses.size >= @expenses.size
  proved require every id, _ in @past.claims { expenses.get(id) == @expenses.get(id) }
  claim @is_revision_of(old self, reopened)
  claim @policy == old policy and @expenses == old expenses
  claim @decisions == Change { before: (old self).terms(), after: @terms(), reopened }.outcome(
    (old self).standing()
  )

  spec stood = @standing()
  spec made = Change { before: @terms(), after: Terms { policy, expenses, past: @past }, reopened }
  @decisions = @standing_decisions().filter(decision => {
    decision.id != reopened
      and (decision.verdict == :reject or expenses[decision.id] == @expenses[decision.id])
  })

  @policy = policy
  @expenses = expenses
  @decisions = @standing_decisions()
  proof change.replay_spares_the_rest(made, stood)
  proof terms.replay_keeps_all(@terms(), @decisions)
}

pub fn Books.standing_decisions(self) -> List<Decision> {
  claim result == @standing() and @past.line_count <= @expenses.size

  @ledger().open_entries().map(entry => entry.decision)
}

pub fn Books.count_reopened_by(self, policy: Policy) -> Int {
  // That's just as many as `set_policy` would drop.
  claim result == @standing().size - Terms { ..@terms(), policy }.standing(@standing()).size

  decisions = @standing_decisions()
  decisions.size - Books { ..self, policy, decisions }.ledger().open_entries().size
}

pub table Unclosable | message: Str {
  nothing_decided    | "No claim is decided, so there’s nothing to close."
  blank_name         | "Give the month a name."
  used_name          | "A past month already has that name."
}

pub spec fn Books.is_closing_of(self, earlier: Books) -> Bool {
  self == Books { ..earlier, decisions: [], past: @past }
    and @keeps_closed(earlier)
    and @past.months.size == earlier.past.months.size + 1
    and @past.months.last()?.policy == @policy
    and @past.line_count == @expenses.size
    and @past.decisions() == earlier.past.decisions() + earlier.standing()
    and every entry in earlier.ledger().open_entries() { @past.records(entry) }
}

// Every decided claim closes, and the pending ones are carried over.
pub fn Books.close_month(edit self, name: Str) {
  claim succeeds
    == (not (old self).standing().is_empty()
      and written(name) is some(given)
      and not (old @past).has_name(given))
  claim if fails { identical(self, old self) }
  claim if succeeds {
    @is_closing_of(old self) and @past.months.last()?.name == written(name)
  }

  decided = @ledger()
  if decided.open_entries().is_empty() { fail Unclosable.nothing_decided }
  words = written(name) else fail Unclosable.blank_name
  if @past.has_name(words) { fail Unclosable.used_name }

  @past.add(ClosedMonth { name: words, policy: @policy }, decided.open_entries(), @expenses.size)
  @decisions = []
}

// Drops the open month, apart from the claims that were last carried over. Those are pending again.
pub fn Books.drop_open_lines(edit self) {
  require @past.line_count <= @expenses.size
  claim @keeps_closed(old self) and identical(@past, old @past) and @policy == old @policy
  claim @expenses == (old @expenses)[..@past.line_count] and @decisions.is_empty()
  claim @questions == (old @questions).filter(question => question.id < @expenses.size)
  claim @take_offs == (old @take_offs).filter(taken => taken.id < @expenses.size)

  carried = @past.line_count
  @expenses.truncate(carried)
  @questions.retain(question => question.id < carried)
  @take_offs.retain(taken => taken.id < carried)
  @decisions = []
}

pub fn Books.ask(edit self, id: Size, text: Words) {
  claim self == Books { ..old self, questions: @questions } and @keeps_closed(old self)
  claim @questions == old @questions + [Question { id, text, answer: none }]

  @questions.push(Question { id, text })
}

// Answers the oldest open question about a claim.
pub fn Books.answer(edit self, id: Size, text: Words) {
  claim self == Books { ..old self, questions: @questions }
    and @keeps_closed(old self)
    and @questions.size == old @questions.size
  spec oldest =
    (old @questions).find_where(question => question.id == id and question.answer is none)
  claim every number, was in old @questions {
    @questions[number] == if number == oldest { Question { ..was, answer: text } } else { was }
  }

  at = @questions.find_where(question => question.id == id and question.answer is none) else return
  @questions[at].answer = text
}
