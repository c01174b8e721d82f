import test_tabs { css, open_tab }
import ./helpers { choose, open_with }

with test_tabs

test "a session is drawn in its night's column, at its hours" {
  tab = open_tab("/")
  first = css(`.year .is-exposure rect[data-tip="Centaurus A, 20 Apr 2027, 20:54–03:18"]`)

  // It's the 52nd of 367 columns, 534 minutes after noon, and 384 minutes long.
  expect ["x", "y", "height"].map(name => tab.attribute(first, name) else "")
    == ["161.84", "113", "64"]
  expect tab.count(css(".year .is-exposure rect")) == 4
  expect tab.count(css(".year .is-turning rect")) == 9
}

test "the hours when a target is up are shaded in its season alone, and not if it never is" {
  tab = open_tab("/")
  tab.type("Season", "winter")
  expect (tab.attribute(css(".time-up"), "d") else "").starts_with("M256.58,144h")
  choose(tab, "Whirlpool Galaxy (M51)")
  expect tab.attribute(css(".time-up"), "d") == ""
}

test "a group's session is drawn once, and belongs to each member that's booked" {
  tab = open_with("W, 202.5, 47.2, 110; A, 200, -42, 110; B, 201, -42, 110", group: "Field")
  expect tab.count(css(".year .is-exposure rect")) == 0
  choose(tab, "B")
  expect tab.count(css(`.year .is-exposure rect[data-tip^="Field, "]`)) == 1
  expect tab.count(css(".year rect[data-tip]")) == 1
  tab.click("Schedule")
  expect tab.texts(css(`figcaption span:has([class*="shade"])`)) == ["Field"]
}
