// The targets, in order of priority.
import icons { Icon }
import extra/sortable { Sortable }
import ../draft
import ../rules/budget { Budget }
import ../rules/calendar { length_text }
import ../rules/plan { Entry }
import ./screen

pub view TargetList() {
  <Sortable
    class="target-list"
    items={draft.planned.entries}
    id={entry => entry.target.id}
    name={entry => draft.names.title(entry.target)}
    label="Targets, in order of priority"
    on.move={draft.change(it => it.move(value.id, value.before))}
  >
    view row(entry) { <TargetRow entry={entry}/> }
  </Sortable>
}

view TargetRow(entry: Entry) {
  <button
    class="plain target-row"
    aria-current={draft.selected?.target.id == entry.target.id}
    on.click={
      draft.select(entry.target.id)
      if screen.is_narrow { Window.scroll_to("editor") }
    }
  >
    <strong>{draft.names.title(entry.target)}</strong>
    <small>"{entry.target.receiver.label} · {entry.target.flux_text()}"</small>
    match entry.outcome {
      :booked if entry.target.group_name() is not none => <span class="hours">
        "{length_text(entry.target.exposure())} exposure"
      </span>
      :booked => <span class="hours">{requested_text(entry)}</span>
      :flagged(problem) => <span class="hours danger">
        <Icon name={icons.flag}/>{problem.label()}
      </span>
    }
    if entry.target.group_name() is some(name) {
      <span class="group">
        <span class="name"><Icon name={icons.group}/>{name}</span>
        // Only the first member's entry has the group's booking.
        if entry.verdict.booking is not none {
          <span class="requested">"{requested_text(entry)} for the group"</span>
        }
      </span>
    }
  </button>
}

fn requested_text(entry: Entry) -> Text { length_text(Budget.of(entry.sessions()).requested) }
