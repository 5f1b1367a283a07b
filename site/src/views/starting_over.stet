// The button that erases every month, once the manager has been warned.
import widgets/dialog
import ../desk
import ../frame

pub view StartOver() {
  <button class="ghost danger" on.click={if await agrees() and desk.start_over() { frame.close() }}>
    "Start over"
  </button>
}

fn agrees() -> Bool {
  await dialog.confirm(
    "Erase every month?",
    detail: "The open month and all closed ones will go, and what they paid will no longer count. Download any repayment list that you need first. The limits stay.",
    accept: "Erase",
    decline: "Keep them",
    is_destructive: true,
  )
}
