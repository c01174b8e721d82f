import ./example

fn ids(proposal: Proposal) -> List<Int> { proposal.targets.map(target => target.id) }

test "targets are added, moved and removed by id" {
  var proposal = Proposal { year: 2027 }
  for target in example.galaxies.targets[..3] { proposal.add(target) }
  proposal.move(3, 1)
  proposal.move(1, none)
  expect ids(proposal) == [3, 2, 1]
  proposal.remove(2)
  proposal.remove(2)
  proposal.add(example.galaxies.targets[0])
  expect ids(proposal) == [3, 1, 2]
}

test "a target can be added to a file that has the largest id there is" {
  target = example.galaxies.targets[0]
  var proposal = Proposal { year: 2027, targets: [Target { ..target, id: Int.max_value() }] }
  proposal.add(target)
  expect ids(proposal) == [Int.max_value(), 1]
}

test "a proposal reads back from JSON, unless two targets share an id" {
  text = json.encode(example.galaxies)
  expect json.try_decode<Proposal>(text) == example.galaxies
  expect json.try_decode<Proposal>(text.replace(`"id":2`, `"id":1`)) is none
}
