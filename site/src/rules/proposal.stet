// All that the astronomer writes. It's what is saved, and everything else is worked out from it.
import json { Json }
import ./calendar { Year }
import ./target { Target }

// The targets are in order of priority.
pub data Proposal {
  title: Text = "",
  investigator: Text = "",
  aim: Text = "",
  year: Year,
  targets: List<Target> = [],
}
  where Set.of(targets.map(target => target.id)).size == targets.size,
    "Each target needs an id of its own.",
    groups_agree(targets),
    "A group's members need the same receiver, calibrator, darkness and season."

Proposal is Json

fn groups_agree(targets: [Target]) -> Bool {
  var first_places = Map<Text, Size>()
  for place, target in targets {
    key = target.group_key() else continue
    if not target.agrees_with(targets[first_places.get_or_insert(key, place)]) { return false }
  }

  true
}

// Adds the target at the end, with an id of its own.
pub fn Proposal.add(edit self, target: Target) {
  var id = 1
  while @place_of(id) is not none { id += 1 }
  @targets.push(@joined(Target { ..target, id }))
}

// A target that joins a group takes its receiver, calibrator, darkness and season.
fn Proposal.joined(self, target: Target) -> Target {
  key = target.group_key() else return target
  target.following(@targets.first_where(other => other.group_key() == key) else return target)
}

// A change to a member's receiver, calibrator, darkness or season is made to its whole group.
pub fn Proposal.change_target(edit self, id: Int, make_change: fn(edit Target)) {
  place = @place_of(id) else return
  var changed = copy @targets[place]
  make_change(edit changed)
  key = changed.group_key()
  if key != @targets[place].group_key() { changed = @joined(changed) }
  @targets = @targets.map(other => {
    if other.id == id {
      changed
    } else if key is not none and other.group_key() == key {
      other.following(changed)
    } else {
      other
    }
  })
}

pub fn Proposal.remove(edit self, id: Int) { @targets.retain(target => target.id != id) }

// Puts a target just ahead of another, or at the end.
pub fn Proposal.move(edit self, id: Int, before: Int?) {
  moved = @targets.remove(@place_of(id) else return)
  place = if before is some(next) { @place_of(next) } else { none }
  @targets.insert(place else @targets.size, moved)
}

fn Proposal.place_of(self, id: Int) -> Size? { @targets.find_where(target => target.id == id) }

pub fn Proposal.heading(self) -> Text {
  if @title.is_blank() { "Untitled proposal" } else { @title.trim() }
}
