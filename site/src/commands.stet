// The keyboard's shortcuts. Each does what its button does, and nothing when that's not on offer.
import widgets/dialog
import widgets/shortcuts { Command }
import ./desk
import ./drafting
import ./frame
import ./rules/line { Line }

type Action = approve | trim | reject | ask | write | leave_field | skip | undo | redo | help

const commands: List<Command<Action>> = [
  Command { id: :approve, label: "Approve", keys: "a" },
  Command { id: :trim, label: "Trim to the limit", keys: "t" },
  Command { id: :reject, label: "Reject", keys: "r" },
  Command { id: :ask, label: "Ask", keys: "q" },
  Command { id: :write, label: "Write a reason or a question", keys: "w" },
  Command { id: :leave_field, label: "Stop writing", keys: "escape" },
  Command { id: :skip, label: "Skip to the next claim", keys: "n" },
  Command { id: :undo, label: "Undo", keys: "mod+z" },
  Command { id: :redo, label: "Redo", keys: "mod+shift+z" },
  Command { id: :help, label: "Show these shortcuts", keys: "?" },
]

var listener = shortcuts.Listener()

pub fn press(event: KeyEvent) {
  // A key that's held down mustn't work its way through the queue.
  if event.repeat { return }
  match @listener.press(event, commands) else return {
    :approve => drafting.decide(pending_claim() else return, :approve)
    :trim => drafting.trim(pending_claim() else return)
    :reject => drafting.decide(pending_claim() else return, :reject)
    :ask => drafting.ask(pending_claim() else return)
    :write => Window.focus("note")
    :leave_field => Window.focus("claim")
    :skip => if frame.screen == :review { desk.skip() }
    :undo => desk.travel(:back)
    :redo => desk.travel(:forward)
    :help => frame.open(:shortcuts)
  }
}

// Only a claim that's on the screen can be decided.
fn pending_claim() -> Line? {
  line = desk.review.lines[try desk.current]
  if frame.screen == :review and line.is_pending() { line } else { none }
}

pub view ShortcutsDialog() {
  <dialog.Dialog aria-label="Keyboard shortcuts" on.close={frame.close()}>
    <div class="stack">
      <h2>"Keyboard shortcuts"</h2>
      <shortcuts.Sheet commands={commands}/>
      <button on.click={frame.close()}>"Close"</button>
    </div>
  </dialog.Dialog>
}
