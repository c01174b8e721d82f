import icons { Icon }
import site
import widgets/toasts
import widgets/tooltips
import ./draft
import ./rules/instrument
import ./views/targets { Targets }
import ./views/totals { Totals }

const config = site.Config { base: "./" }

view Page() {
  <div class="page">
    <header class="masthead dark">
      <Toolbar/>
      <Totals/>
    </header>
    <main><Targets/></main>
    <toasts.ToastList/>
    <tooltips.Tooltips/>
  </div>
}

view Toolbar() {
  <div class="toolbar">
    <p class="wordmark">
      <Icon name={icons.satellite_dish}/>
      <strong>{instrument.name}</strong>
      <span class="wide-only">"Telescope time proposal"</span>
    </p>
    <button
      class="ghost icon"
      aria-label="Undo"
      data-tip="Undo"
      disabled={not draft.can_undo}
      on.click={draft.undo_change()}
    >
      <Icon name={icons.undo_2}/>
    </button>
    <button
      class="ghost icon"
      aria-label="Redo"
      data-tip="Redo"
      disabled={not draft.can_redo}
      on.click={draft.redo_change()}
    >
      <Icon name={icons.redo_2}/>
    </button>
  </div>
}
