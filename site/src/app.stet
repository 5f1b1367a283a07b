import icons { Icon }
import widgets/dialog
import widgets/tabs
import widgets/toasts
import widgets/tooltips
import ./commands { ShortcutsDialog }
import ./desk
import ./frame { Screen }
import ./views/all_claims { AllClaims }
import ./views/allowances { Allowances }
import ./views/closing { CloseDialog }
import ./views/limits { LimitsDialog }
import ./views/loader { LoadDialog }
import ./views/repaying { Repaying }
import ./views/reviewing { Reviewing }
import ./views/tally { Tally }
import ./views/toolbar { Toolbar }
import ./views/welcome { NextMonth, Welcome }

view Page() {
  <div class="page" on.keydown={commands.press(event)}>
    <header>
      <h1><Icon name={icons.receipt_text}/>"Second Look"</h1>
      if not desk.open_lines.is_empty() {
        <tabs.Tabs
          id="screens"
          class="screens"
          aria-label="Screens"
          items={Screen.all}
          selected={frame.screen}
          on.select={frame.go_to(value)}
        >
          view label(screen) { {screen.label} }
        </tabs.Tabs>
      }
      <Toolbar/>
    </header>
    <main>
      if desk.open_lines.is_empty() {
        if desk.has_past { <NextMonth/> } else { <Welcome/> }
      } else {
        <Tally totals={desk.review.totals}/>
        <tabs.Panel id="screens" class="screen">
          match frame.screen {
            :review => <Reviewing/>
            :allowances => <Allowances/>
            :all_claims => <AllClaims/>
            :repayment => <Repaying/>
          }
        </tabs.Panel>
      }
    </main>
    match frame.popup {
      // Its fields start over if another tab changes the limits, so that it can't put them back, or
      // closes a first month, which fixes the currency.
      some(:limits) => <LimitsDialog key={(desk.review.policy(), desk.has_past)}/>
      some(:loader) => <LoadDialog/>
      some(:closing) => <CloseDialog/>
      some(:shortcuts) => <ShortcutsDialog/>
      none => {}
    }
    <dialog.ConfirmDialog/>
    <toasts.ToastList/>
    <tooltips.Tooltips/>
  </div>
}
