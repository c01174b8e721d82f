import test_tabs { css, open_tab }

test "a season's bar shows its minutes as parts of the busiest season's" with test_tabs {
  tab = open_tab("/")

  // Winter has 851, 114 and 195 minutes, and spring has 1,622 in all.
  widths = ["exposure", "calibration", "turning"].map(
    activity => tab.attribute(css(".seasons > :nth-child(2) .is-{activity}"), "style") else ""
  )
  expect widths == ["width: 52.5%;", "width: 7%;", "width: 12%;"]
}
