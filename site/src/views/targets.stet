// The tab on which targets are listed and edited.
import ../draft
import ../rules/example
import ./adding { AddButtons }
import ./editor { Editor }
import ./target_list { TargetList }
import ./toolbar

pub view Targets() {
  <div class="workspace">
    <aside aria-label="Targets">
      <AddButtons/>
      <TargetList/>
      if draft.planned.entries.size > 1 {
        <small>
          "Targets higher in the list get first pick of the nights. Drag one to move it."
        </small>
      }
      if draft.current == example.galaxies() {
        <p class="welcome">
          "This is an example. Change anything, and the hours are worked out again. "
          <button class="link" on.click={toolbar.start_afresh()}>"Start your own"</button>
        </p>
      }
    </aside>
    if draft.selected is some(entry) {
      <Editor entry={entry}/>
    } else {
      <section class="panel empty">
        <h2>"Where shall we point?"</h2>
        <p>"Add a target, and its exposure, calibrator and sessions are worked out for you."</p>
        <button on.click={toolbar.show_example()}>"Show the example"</button>
      </section>
    }
  </div>
}
