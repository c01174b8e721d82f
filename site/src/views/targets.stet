// The tab on which targets are listed and edited.
import ../draft
import ./adding { AddButtons }
import ./editor { Editor }
import ./target_list { TargetList }

pub view Targets() {
  <div class="workspace">
    <aside aria-label="Targets">
      <AddButtons/>
      <TargetList/>
      if draft.planned.entries.size > 1 {
        <small>
          "Targets higher in the list get first pick of the nights. Drag one to move it."
        </small>
      }
    </aside>
    if draft.selected is some(entry) {
      <Editor entry={entry}/>
    } else {
      <section class="panel empty">
        <h2>"Where shall we point?"</h2>
        <p>"Add a target, and its exposure, calibrator and sessions are worked out for you."</p>
      </section>
    }
  </div>
}
