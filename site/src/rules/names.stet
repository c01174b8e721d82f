// What the targets are called. A name changes no session, so it's kept beside its target, where the
// plan never sees it. That's why typing one doesn't make the plan again.
import ./saved_target { SavedTarget }
import ./target { Target }

pub data NamedTarget { name: Text, target: Target }

pub NamedTarget is StandIn {
  fn stand_in(self) -> SavedTarget { SavedTarget(@name, @target) }

  fn from_stand_in(take saved: SavedTarget) -> NamedTarget? {
    NamedTarget { name: saved.name, target: saved.target() }
  }
}

// Looks up the name of a target that came from the plan.
pub type Names { by_id: Map<Int, Text> }

pub fn Names.new(targets: [NamedTarget]) -> Names {
  Names { by_id: Map.of(targets, it => (it.target.id, it.name)) }
}

pub fn Names.as_typed(self, target: Target) -> Text {
  @by_id.get(target.id) else panic("it's one of the targets")
}

pub fn Names.title(self, target: Target) -> Text {
  name = @as_typed(target)
  if name.is_blank() { "Unnamed target" } else { name.trim() }
}

pub fn without_names(named: [NamedTarget]) -> List<Target> {
  // Nothing else is changed on the way to the plan.
  claim result.size == named.size
  claim every i, target in result { target == named[i].target }

  named.map(it => it.target)
}
