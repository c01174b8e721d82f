import ./almanac
import ./samples { pasted, plan_of }

test "a row has just the members that its session scans, and the lowest of those and the calibrator" {
  proposal = pasted("N1, 190, 38, 20; N2, 212, 38, 20", group: "Field")
  found = rows(plan_of(proposal), Names(proposal.targets))
  expect found.map(row => row.members)
    == ["N1 120", "N1 120", "N1 67; N2 47", "N2 120", "N2 120", "N2 20"]
  for row in found {
    positions =
      proposal.targets.filter(it => row.members.contains(it.name)).map(it => it.target.position)
    heights = (positions + [position.at("13:31", "+30:30")]).flat_map(
      it => almanac.elevations(it, row.start, row.start + row.requested + 1)
    )
    expect heights.all(it => it > row.lowest - 0.03) and heights.any(it => it < row.lowest + 0.03)
  }
}

test "a member that isn't scanned doesn't count toward the lowest elevation" {
  proposal = pasted("High, 200, 25, 15; Low, 200, 38, 350", group: "Field")
  found = rows(plan_of(proposal), Names(proposal.targets))
  expect found.any(row => not row.members.contains("Low") and row.lowest > 20.0)
  expect found.all(row => not row.members.contains("Low") or row.lowest < 21.5)
}
