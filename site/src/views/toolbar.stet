// The buttons that act on the whole proposal.
import browser
import icons { Icon }
import json
import uploads { FileButton }
import widgets/dialog
import widgets/toasts
import ../draft
import ../rules/calendar
import ../rules/example
import ../rules/instrument
import ../rules/proposal { Proposal }

pub view Toolbar() {
  <div class="toolbar">
    <p class="wordmark">
      <Icon name={icons.satellite_dish}/>
      <strong>{instrument.name}</strong>
      <span class="wide-only">"Telescope time proposal"</span>
    </p>
    <button class="ghost" aria-label="New" on.click={start_afresh()}>
      <Icon name={icons.file_plus}/><span class="wide-only">"New"</span>
    </button>
    <FileButton
      class="ghost"
      aria-label="Open"
      accept=".json"
      multiple={false}
      on.files={for file in value { open_file(file) }}
    >
      <Icon name={icons.folder_open}/><span class="wide-only">"Open"</span>
    </FileButton>
    <button
      class="ghost"
      aria-label="Save a copy"
      on.click={Files.download(File([json.pretty(json.encode(draft.current))], "proposal.json"))}
    >
      <Icon name={icons.download}/><span class="wide-only">"Save a copy"</span>
    </button>
    <button
      class="ghost icon"
      aria-label="Undo"
      data-tip="Undo"
      disabled={not draft.can_undo}
      on.click={draft.undo_change()}
    >
      <Icon name={icons.undo_2}/>
    </button>
    <button
      class="ghost icon"
      aria-label="Redo"
      data-tip="Redo"
      disabled={not draft.can_redo}
      on.click={draft.redo_change()}
    >
      <Icon name={icons.redo_2}/>
    </button>
  </div>
}

// Undo doesn't outlast a reload, so someone's own work isn't replaced without asking.
fn may_replace() -> Bool {
  is_blank = draft.current == Proposal { year: draft.current.year }
  if is_blank or draft.current == example.galaxies() { return true }
  await dialog.confirm(
    "Replace “{draft.current.heading()}”?",
    detail: "This browser keeps one proposal. To keep this one, use Save a copy first.",
    accept: "Replace",
    is_destructive: true,
  )
}

pub action show_example() {
  skip if running

  if await may_replace() { draft.replace(example.galaxies()) }
}

pub action start_afresh() {
  skip if running

  if not await may_replace() { return }
  draft.replace(Proposal { year: calendar.next_year(Clock.now()) })
  toasts.show("This is a new proposal. Undo brings back the last one.")
}

action open_file(file: File) {
  queue if running

  text = await Files.read_text(file)
  opened = json.decode<Proposal>(text else "") catch e {
    toasts.show(
      "That file isn't a proposal, so nothing has changed. ({e})",
      kind: :error,
      duration: 15s,
    )
    return
  }

  if not await may_replace() { return }
  draft.replace(opened)
  toasts.show("Opened “{opened.heading()}”. Undo brings back the last proposal.")
}

pub view UnreadNotice() {
  if draft.unread is some(text) {
    <div class="alert warning row unread" role="alert">
      <span>
        "The proposal that this browser had saved can't be read, so it isn't the one that's shown. Download it now if you want to keep it."
      </span>
      <button class="small" on.click={Files.download(File([text], "unread-proposal.json"))}>
        "Download what was saved"
      </button>
    </div>
  }
}
