// What the targets are called. A name changes no session, so the page makes its plan without them,
// and whatever shows one looks it up here.
import ./target { Target }

pub type Names { by_id: Map<Int, Text> }

pub fn Names.new(targets: [Target]) -> Names {
  Names { by_id: Map.of(targets, target => (target.id, target.name)) }
}

pub fn Names.as_typed(self, target: Target) -> Text {
  @by_id.get(target.id) else panic("it's one of the targets")
}

pub fn Names.title(self, target: Target) -> Text {
  name = @as_typed(target)
  if name.is_blank() { "Unnamed target" } else { name.trim() }
}

pub fn without_names(targets: [Target]) -> List<Target> {
  // Nothing else is changed on the way to the plan.
  claim result.size == targets.size
  claim every i, target in result { target == Target { ..targets[i], name: "" } }

  targets.map(target => Target { ..target, name: "" })
}
