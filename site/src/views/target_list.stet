// The targets, in order of priority.
import icons { Icon }
import extra/sortable { Sortable }
import ../draft
import ../rules/budget { Budget }
import ../rules/calendar { length_text }
import ../rules/plan { Entry }
import ./screen

pub view TargetList() {
  <Sortable
    class="target-list"
    items={draft.planned.entries}
    id={entry => entry.target.id}
    name={entry => entry.target.title()}
    label="Targets, in order of priority"
    on.move={draft.change(it => it.move(value.id, value.before))}
  >
    view row(entry) { <TargetRow entry={entry}/> }
  </Sortable>
}

view TargetRow(entry: Entry) {
  <button
    class="plain target-row"
    aria-current={draft.selected?.target.id == entry.target.id}
    on.click={
      draft.select(entry.target.id)
      if screen.is_narrow { Window.scroll_to("editor") }
    }
  >
    <strong>{entry.target.title()}</strong>
    <small>"{entry.target.receiver.label} · {entry.target.flux_text()}"</small>
    match entry.outcome {
      :booked(booking) => <span class="hours">
        {length_text(Budget.of(booking.sessions).requested)}
      </span>
      :flagged(problem) => <span class="hours danger">
        <Icon name={icons.flag}/>{problem.label()}
      </span>
    }
  </button>
}
