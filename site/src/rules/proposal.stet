// All that the astronomer writes. It's what is saved, and everything else is worked out from it.
import json { Json }
import ./calendar { Year }
import ./target { Target }

// The targets are in order of priority.
pub data Proposal {
  title: Text = "",
  investigator: Text = "",
  aim: Text = "",
  year: Year,
  targets: List<Target> = [],
}
  where Set.of(targets.map(target => target.id)).size == targets.size,
    "Each target needs an id of its own."

Proposal is Json

// Adds the target at the end, with an id of its own.
pub fn Proposal.add(edit self, target: Target) {
  var id = 1
  while @place_of(id) is not none { id += 1 }
  @targets.push(Target { ..target, id })
}

pub fn Proposal.change_target(edit self, id: Int, make_change: fn(edit Target)) {
  if @place_of(id) is some(place) { make_change(edit @targets[place]) }
}

pub fn Proposal.remove(edit self, id: Int) { @targets.retain(target => target.id != id) }

// Puts a target just ahead of another, or at the end.
pub fn Proposal.move(edit self, id: Int, before: Int?) {
  moved = @targets.remove(@place_of(id) else return)
  place = if before is some(next) { @place_of(next) } else { none }
  @targets.insert(place else @targets.size, moved)
}

fn Proposal.place_of(self, id: Int) -> Size? { @targets.find_where(target => target.id == id) }

pub fn Proposal.heading(self) -> Text {
  if @title.is_blank() { "Untitled proposal" } else { @title.trim() }
}
