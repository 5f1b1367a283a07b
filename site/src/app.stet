import icons { Icon }
import widgets/dialog
import widgets/tabs
import widgets/toasts
import widgets/tooltips
import ./commands { ShortcutsDialog }
import ./desk
import ./frame
import ./views/all_claims { AllClaims }
import ./views/allowances { Allowances }
import ./views/closing { CloseDialog }
import ./views/limits { LimitsDialog }
import ./views/loader { LoadDialog }
import ./views/past_months { PastMonths }
import ./views/repaying { Repaying }
import ./views/reviewing { Reviewing }
import ./views/tally { Tally }
import ./views/toolbar { Toolbar }
import ./views/welcome { NextMonth, Welcome }

view Page() {
  <div class="page" on.keydown={commands.press(event)}>
    <header>
      <h1><Icon name={icons.receipt_text}/>"Second Look"</h1>
      if not desk.review.lines.is_empty() {
        <tabs.Tabs
          id="screens"
          class="screens"
          aria-label="Screens"
          items={frame.screens}
          selected={frame.screen}
          on.select={frame.go_to(value)}
        >
          view label(screen) { {screen.label} }
        </tabs.Tabs>
      }
      <Toolbar/>
    </header>
    <main>
      if desk.review.lines.is_empty() {
        <Welcome/>
      } else {
        if frame.screen != :past_months and not desk.open_lines.is_empty() {
          <Tally totals={desk.review.totals}/>
        }
        <tabs.Panel id="screens" class="screen">
          match frame.screen {
            :review => if desk.open_lines.is_empty() { <NextMonth/> } else { <Reviewing/> }
            :allowances => <Allowances/>
            :all_claims => <AllClaims/>
            :repayment => <Repaying/>
            :past_months => <PastMonths/>
          }
        </tabs.Panel>
      }
    </main>
    match frame.popup {
      // Its fields start over if another tab changes the limits, so that it can't put them back, or
      // closes a first month, which fixes the currency.
      some(:limits) => <LimitsDialog key={(desk.review.policy(), desk.has_past)}/>
      some(:loader) => <LoadDialog/>
      some(:closing) => <CloseDialog/>
      some(:shortcuts) => <ShortcutsDialog/>
      none => {}
    }
    <dialog.ConfirmDialog/>
    <toasts.ToastList/>
    <tooltips.Tooltips/>
  </div>
}
