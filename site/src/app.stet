import icons { Icon }
import site
import widgets/tabs
import widgets/toasts
import widgets/tooltips
import ./draft
import ./rules/instrument
import ./views/case { TechnicalCase }
import ./views/schedule { Schedule }
import ./views/targets { Targets }
import ./views/totals { Totals }

const config = site.Config { base: "./" }

table Tab  | label: Str {
  targets  | "Targets"
  schedule | "Schedule"
  case     | "Technical case"
}

view Page() {
  var tab = Tab.targets

  <div class="page">
    <header class="masthead dark">
      <Toolbar/>
      <Totals/>
      <tabs.Tabs
        id="parts"
        aria-label="Parts of the proposal"
        items={Tab.all}
        selected={@tab}
        on.select={@tab = value}
      >
        view label(item) { {item.label} }
      </tabs.Tabs>
    </header>
    <main>
      <tabs.Panel id="parts">
        match @tab {
          :targets => <Targets/>
          :schedule => <Schedule/>
          :case => <TechnicalCase/>
        }
      </tabs.Panel>
    </main>
    <toasts.ToastList/>
    <tooltips.Tooltips/>
  </div>
}

view Toolbar() {
  <div class="toolbar">
    <p class="wordmark">
      <Icon name={icons.satellite_dish}/>
      <strong>{instrument.name}</strong>
      <span class="wide-only">"Telescope time proposal"</span>
    </p>
    <button
      class="ghost icon"
      aria-label="Undo"
      data-tip="Undo"
      disabled={not draft.can_undo}
      on.click={draft.undo_change()}
    >
      <Icon name={icons.undo_2}/>
    </button>
    <button
      class="ghost icon"
      aria-label="Redo"
      data-tip="Redo"
      disabled={not draft.can_redo}
      on.click={draft.redo_change()}
    >
      <Icon name={icons.redo_2}/>
    </button>
  </div>
}
