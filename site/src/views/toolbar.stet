// The buttons that act on the whole month.
import icons { Icon }
import ../desk
import ../frame

pub view Toolbar() {
  <div class="toolbar">
    <button
      class="ghost icon"
      aria-label="Undo"
      data-tip="Undo"
      disabled={not desk.can_undo}
      on.click={desk.travel(:back)}
    >
      <Icon name={icons.undo_2}/>
    </button>
    <button
      class="ghost icon"
      aria-label="Redo"
      data-tip="Redo"
      disabled={not desk.can_redo}
      on.click={desk.travel(:forward)}
    >
      <Icon name={icons.redo_2}/>
    </button>
    <button
      class="ghost icon wide-only"
      aria-label="Keyboard shortcuts"
      data-tip="Keyboard shortcuts"
      on.click={frame.open(:shortcuts)}
    >
      <Icon name={icons.keyboard}/>
    </button>
    <button class="ghost" aria-label="Limits" on.click={frame.open(:limits)}>
      <Icon name={icons.sliders_horizontal}/><span class="wide-only">"Limits"</span>
    </button>
    <button class="ghost" aria-label="Load lines" on.click={frame.open(:loader)}>
      <Icon name={icons.upload}/><span class="wide-only">"Load lines"</span>
    </button>
  </div>
}
