// All that the astronomer writes. It's what is saved, and everything else is worked out from it.
import json { Json }
import ./calendar { Year }
import ./names { NamedTarget }
import ./target { Target }

// The targets are in order of priority.
pub data Proposal {
  title: Text = "",
  investigator: Text = "",
  aim: Text = "",
  year: Year,
  targets: List<NamedTarget> = [],
}
  where Set.of(targets.map(it => it.target.id)).size == targets.size,
    "Each target needs an id of its own.",
    groups_agree(targets),
    "A group's members need the same receiver, calibrator, darkness and season."

Proposal is Json

fn groups_agree(targets: [NamedTarget]) -> Bool {
  var first_places = Map<Text, Size>()
  for place, it in targets {
    key = it.target.group_key() else continue
    first = targets[first_places.get_or_insert(key, place)]
    if not it.target.agrees_with(first.target) { return false }
  }

  true
}

// Adds the target at the end, with an id of its own.
pub fn Proposal.add(edit self, added: NamedTarget) {
  var id = 1
  while @place_of(id) is not none { id += 1 }
  @targets.push(NamedTarget { ..added, target: @joined(Target { ..added.target, id }) })
}

// A target that joins a group takes its receiver, calibrator, darkness and season.
fn Proposal.joined(self, target: Target) -> Target {
  key = target.group_key() else return target
  first = @targets.first_where(it => it.target.group_key() == key) else return target
  target.following(first.target)
}

pub fn Proposal.rename(edit self, id: Int, name: Str) {
  place = @place_of(id) else return
  @targets[place].name = name
}

// A change to a member's receiver, calibrator, darkness or season is made to its whole group.
pub fn Proposal.change_target(edit self, id: Int, make_change: fn(edit Target)) {
  place = @place_of(id) else return
  var changed = copy @targets[place].target
  make_change(edit changed)
  key = changed.group_key()
  if key != @targets[place].target.group_key() { changed = @joined(changed) }
  @targets = @targets.map(other => {
    if other.target.id == id {
      NamedTarget { ..other, target: changed }
    } else if key is not none and other.target.group_key() == key {
      NamedTarget { ..other, target: other.target.following(changed) }
    } else {
      other
    }
  })
}

pub fn Proposal.remove(edit self, id: Int) { @targets.retain(it => it.target.id != id) }

// Puts a target just ahead of another, or at the end.
pub fn Proposal.move(edit self, id: Int, before: Int?) {
  moved = @targets.remove(@place_of(id) else return)
  place = if before is some(next) { @place_of(next) } else { none }
  @targets.insert(place else @targets.size, moved)
}

fn Proposal.place_of(self, id: Int) -> Size? { @targets.find_where(it => it.target.id == id) }

pub fn Proposal.heading(self) -> Text {
  if @title.is_blank() { "Untitled proposal" } else { @title.trim() }
}
