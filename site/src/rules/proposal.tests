import ./example
import ./names { without_names }
import ./samples { choice }

fn from_example(place: Int, make_change: fn(edit Target)) -> NamedTarget {
  var named = copy example.galaxies().targets[place]
  make_change(edit named.target)
  named
}

fn ids(proposal: Proposal) -> List<Int> { proposal.targets.map(it => it.target.id) }

test "targets are added, moved and removed by id" {
  var proposal = Proposal { year: 2027 }
  for target in example.galaxies().targets[..3] { proposal.add(target) }
  proposal.move(3, 1)
  proposal.move(1, none)
  expect ids(proposal) == [3, 2, 1]
  proposal.remove(2)
  proposal.remove(2)
  proposal.add(example.galaxies().targets[0])
  expect ids(proposal) == [3, 1, 2]
}

test "a target can be added to a file that has the largest id there is" {
  var proposal = Proposal { year: 2027, targets: [from_example(0, it => it.id = Int.max_value())] }
  proposal.add(example.galaxies().targets[0])
  expect ids(proposal) == [Int.max_value(), 1]
}

test "a proposal reads back from JSON, unless two targets share an id" {
  text = json.encode(example.galaxies())
  expect json.try_decode<Proposal>(text) == example.galaxies()
  expect json.try_decode<Proposal>(text.replace(`"id":2`, `"id":1`)) is none
}

test "a file has each target's fields side by side, and in this order" {
  text = `{"title":"","investigator":"","aim":"","year":2027,"targets":[{"id":4,"name":" A ","position":{"ra":"13:20:00.00","dec":"-42:00:00.0"},"receiver":"uhf","flux":1.5,"sigma":3,"darkness":"full","season":"winter","group":"Field","calibrator":"J1427-4206"}]}`
  expect json.encode(json.decode<Proposal>(text)) == text
}

fn settings(proposal: Proposal) -> List<Text> {
  without_names(proposal.targets)
    .map(it => "{it.receiver.name} {it.darkness.name} {it.season?.name else "any"}")
}

test "a target that joins takes the group's settings, even from higher in the list" {
  var proposal = copy example.galaxies()
  proposal.change_target(5, it => it.group = "Équipe")
  proposal.change_target(2, it => it.group = " ÉQUIPE\u{a0}")
  proposal.add(from_example(3, it => it.group = "équipe"))
  expect [1, 4, 6].all(place => settings(proposal)[place] == "l_band any_time summer")
  expect [1, 4, 6].map(place => proposal.targets[place].target.flux_text())
    == ["20 µJy", "14 µJy", "900 µJy"]
}

test "a change to one member's settings is for them all, until it leaves" {
  var proposal = copy example.galaxies()
  for id in [1, 3] { proposal.change_target(id, it => it.group = "Field") }
  proposal.change_target(3, it => it.receiver = :s_band)
  proposal.change_target(1, it => it.darkness = :sun_down)
  proposal.change_target(3, it => it.season = :winter)
  proposal.change_target(3, it => it.sigma = 3)
  expect settings(proposal)[0] == "s_band sun_down winter" and proposal.targets[0].target.sigma == 5

  proposal.change_target(3, it => it.group = " ")
  expect settings(proposal)[2] == "s_band sun_down winter"
  proposal.change_target(3, it => it.receiver = :uhf)
  expect settings(proposal)[0] == "s_band sun_down winter"
  expect [1, 3, 4, 5].all(place => proposal.targets[place] == example.galaxies().targets[place])
}

test "a file with groups reads back, unless the members disagree" {
  var proposal = copy example.galaxies()
  for id in [1, 6] { proposal.change_target(id, it => it.group = "Field") }
  expect json.try_decode<Proposal>(json.encode(proposal)) == proposal

  first = Target { ..proposal.targets[0].target, group: " FIELD" }
  odd = each(
    Target { ..first, receiver: :uhf },
    Target { ..first, darkness: :full },
    Target { ..first, season: :winter },
    Target { ..first, calibrator: choice("J1427-4206") },
  )
  text = json.encode(proposal).replace(
    json.encode(proposal.targets[0]),
    json.encode(NamedTarget { ..proposal.targets[0], target: odd }),
  )
  expect json.try_decode<Proposal>(text) is none
}

test "a file from before there were groups opens" {
  text = `
    {"year":2027,"targets":[
      {"id":1,"name":"A","position":{"ra":"13:00","dec":"-40"},"receiver":"uhf"},
      {"id":2,"name":"B","position":{"ra":"13:00","dec":"-41"},"darkness":"full"}
    ]}
    `
  expect json.decode<Proposal>(text).targets.map(it => it.target.group_key()) == [none, none]
}

fn named(proposal: Proposal) -> List<Text> { proposal.targets.map(it => "{it.target.calibrator}") }

test "a group shares its calibrator, blank or not, in joining, changing and leaving" {
  (one, other) = ("J1427-4206", "J0334-4008")
  var proposal = Proposal { year: 2027, targets: example.galaxies().targets[..3] }
  proposal.change_target(3, it => it.group = "Field")
  proposal.change_target(1, it => it.calibrator = choice(one))
  expect named(proposal) == [one, "", ""]
  proposal.change_target(1, it => it.group = "Field")
  expect named(proposal) == ["", "", ""]

  proposal.change_target(3, it => it.calibrator = choice(other))
  proposal.add(from_example(1, it => it.group = "field"))
  expect named(proposal) == [other, "", other, other]

  proposal.change_target(3, it => it.group = "")
  proposal.change_target(4, it => it.calibrator = :blank)
  expect named(proposal) == ["", "", other, ""]
}

test "a file's calibrator is read as the form's is, and is saved in its plain form" {
  file =
    `{"year":2027,"targets":[{"name":"A","position":{"ra":"50","dec":"-37"},"calibrator":"?"}]}`
  opened = json.decode<Proposal>(file.replace("?", " j0334−4008 "))
  expect json.encode(opened).contains(`"calibrator":"J0334-4008"`)
  expect json.try_decode<Proposal>(json.encode(opened)) == opened
  expect named(json.decode<Proposal>(file.replace("?", ""))) == [""]
  expect named(json.decode<Proposal>(file.replace(`,"calibrator":"?"`, ""))) == [""]
  expect json.try_decode<Proposal>(file.replace("?", "J0334-9001")) is none
}
