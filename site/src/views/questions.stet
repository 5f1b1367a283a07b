// The questions about a claim. The page sends nothing, so the manager carries them there and back.
import icons { Icon }
import locale
import widgets/toasts
import ../desk
import ../drafting
import ../rules/decision { written }
import ../rules/line { Line }

pub view Questions(line: Line) {
  if line.questions.is_empty() { return }
  <section class="panel questions" aria-label="Questions">
    for at, question in line.questions key at {
      <p><b>"You asked: "</b>{question.text}</p>
      if question.answer is some(answer) { <p><b>"{line.expense.claimant}: "</b>{answer}</p> }
    }
    if line.is_pending() and line.open_question() is some(question) {
      <Awaiting line={line} question={question}/>
    }
  </section>
}

view Awaiting(line: Line, question: Str) {
  answer = drafting.note_on(line).answer

  <form on.submit={drafting.save_answer(line)}>
    <p class="muted">
      "This page sends nothing. Copy the question into a message, and note the answer here."
    </p>
    <input
      aria-label="Their answer"
      placeholder="Their answer"
      value={answer}
      on.input={drafting.write_answer(line, value)}
    />
    <div class="row">
      <button type="button" on.click={copy_message(message(line, question))}>
        <Icon name={icons.copy_icon}/>"Copy question"
      </button>
      <button disabled={written(answer) is none}>"Save answer"</button>
      <button type="button" class="ghost end" on.click={desk.skip()}>
        "Next claim"<Icon name={icons.arrow_right}/>
      </button>
    </div>
  </form>
}

fn message(line: Line, question: Str) -> Text {
  expense = line.expense
  "Hi {expense.claimant}, about your {desk.money(expense.amount)} claim at {expense.merchant} on {locale.date(expense.date)}: {question}"
}

action copy_message(text: Text) {
  skip if running

  toasts.show(
    if await Clipboard.write(text) { "Copied." } else { "This browser wouldn’t copy it." }
  )
}
