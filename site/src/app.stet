import site
import widgets/dialog
import widgets/shortcuts { Command }
import widgets/tabs
import widgets/toasts
import widgets/tooltips
import ./draft
import ./views/case { TechnicalCase }
import ./views/dialog_guard { DialogGuard }
import ./views/schedule { Schedule }
import ./views/targets { Targets }
import ./views/telescope { Telescope }
import ./views/toolbar { Toolbar, UnreadNotice }
import ./views/totals { Totals }

const config = site.Config { base: "./" }

table Tab   | label: Str {
  targets   | "Targets"
  schedule  | "Schedule"
  case      | "Technical case"
  telescope | "Telescope"
}

type Shortcut = undo | redo

const commands: List<Command<Shortcut>> = [
  Command { id: :undo, label: "Undo", keys: "mod+z" },
  Command { id: :redo, label: "Redo", keys: "mod+shift+z" },
]

view Page() {
  var listener = shortcuts.Listener()
  var tab = Tab.targets

  <div
    class="page"
    on.keydown={
      shortcut = @listener.press(event, commands) else return
      match shortcut {
        :undo => draft.undo_change()
        :redo => draft.redo_change()
      }
    }
  >
    <header class="masthead dark">
      <Toolbar/>
      <Totals/>
      <tabs.Tabs
        id="parts"
        aria-label="Parts of the proposal"
        items={Tab.all}
        selected={@tab}
        on.select={@tab = value}
      >
        view label(item) { {item.label} }
      </tabs.Tabs>
    </header>
    <main>
      <UnreadNotice/>
      <tabs.Panel id="parts">
        match @tab {
          :targets => <Targets/>
          :schedule => <Schedule/>
          :case => <TechnicalCase/>
          :telescope => <Telescope/>
        }
      </tabs.Panel>
    </main>
    <dialog.ConfirmDialog/>
    <DialogGuard/>
    <toasts.ToastList/>
    <tooltips.Tooltips/>
  </div>
}
