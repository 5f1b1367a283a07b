import icons { Icon }
import widgets/dialog
import widgets/toasts
import widgets/tooltips
import ./desk
import ./frame
import ./views/limits { LimitsDialog }
import ./views/loader { LoadDialog }
import ./views/reviewing { Reviewing }
import ./views/tally { Tally }
import ./views/toolbar { Toolbar }
import ./views/welcome { Welcome }

view Page() {
  <div class="page">
    <header>
      <h1><Icon name={icons.receipt_text}/>"Second Look"</h1>
      <Toolbar/>
    </header>
    <main>
      if desk.review.lines.is_empty() {
        <Welcome/>
      } else {
        <Tally totals={desk.review.totals}/>
        <Reviewing/>
      }
    </main>
    match frame.popup {
      some(:limits) => <LimitsDialog/>
      some(:loader) => <LoadDialog/>
      none => {}
    }
    <dialog.ConfirmDialog/>
    <toasts.ToastList/>
    <tooltips.Tooltips/>
  </div>
}
