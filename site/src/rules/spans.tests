test "spans that overlap or touch are joined" {
  spans = [(20, 30), (0, 10), (2, 4), (10, 12), (25, 31)].map(((from, to)) => Span { from, to })
  expect merged(spans) == [Span { from: 0, to: 12 }, Span { from: 20, to: 31 }]
}

test "the longest gap between other sessions is found, in whatever order they come" {
  day = Span { from: 0, to: 100 }
  taken = [Span { from: 55, to: 60 }, Span { from: -10, to: 5 }, Span { from: 45, to: 50 }]
  expect longest_gap(merged(taken + [Span { from: 90, to: 200 }]), [day])
    == Span { from: 5, to: 45 }
  expect longest_gap([Span { from: -1, to: 101 }], [day]) is none
  expect longest_gap([], [day]) == day
}
