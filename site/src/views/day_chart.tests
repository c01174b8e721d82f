import test_tabs { BrowserTab, css, open_tab }
import ../rules/almanac
import ../rules/position
import ./helpers { choose, enter, open_with }

with test_tabs

fn number(tab: BrowserTab, selector: Str, attribute: Str) -> F64 {
  (tab.attribute(css(selector), attribute) else "").to_float()
    else panic("{selector} has no {attribute}")
}

// The elevations that a line on the chart stands for.
fn elevations(tab: BrowserTab, selector: Str) -> List<F64> {
  text = tab.attribute(css(selector), "points") else panic("{selector} isn't drawn")
  text.words()
    .list()
    .map(
      point => (204.0 - ((point.cut(',').1 else "").to_float() else panic("it's a number"))) / 2.0
    )
}

test "the chart shows the session's times, and the elevations that the almanac gives for them" {
  tab = open_tab("/")

  // It peaks at 00:06 that night, when the sidereal time is 13:27.
  expect tab.texts(css(".when")) == ["20 Apr 2027, 20:54–03:18 SAST"]
  start = F64(calendar.month_start(2027, 4) + 19 * 1440 + 20 * 60 + 54)
  drawn = elevations(tab, ".observed polyline")
  centaurus = position.at("13:25:27.6", "-43:01:09")
  expect drawn[0].is_near(almanac.elevation(centaurus, start), 0.1)
  expect drawn[drawn.size - 1].is_near(almanac.elevation(centaurus, start + 384.0), 0.1)
  expect number(tab, "rect.session", "width").is_near(856.0 * 384.0 / 1440.0, 0.2)
  expect number(tab, "line.limit", "y1") == 174.0

  // J1323-4452 is 14.3° south of the zenith at its highest.
  expect elevations(tab, ".path.is-calibration polyline").any(it => it.is_near(75.7, 0.1))
  expect elevations(tab, ".path.is-calibration polyline").all(it => it < 75.8)
}

test "a session that needs full darkness is drawn within it" {
  tab = open_tab("/")
  choose(tab, "Sagittarius A*")
  (night, session) = (".day rect.is-full", "rect.session")
  expect number(tab, night, "x") < number(tab, session, "x")
  expect number(tab, session, "x") + number(tab, session, "width")
    < number(tab, night, "x") + number(tab, night, "width")
}

test "a session's steps are listed, and the sessions can be paged through" {
  tab = open_tab("/")
  expect tab.texts(css(".parts"))
    == ["5 h 7 min of exposure in 16 scans, 40 min of calibration and 37 min of turning"]
  expect tab.count(css(".steps .is-exposure")) == 16
    and tab.count(css(".steps .is-calibration")) == 17
  expect tab.attribute(css(".steps > :nth-child(2)"), "style") == "flex-grow: 8;"
  expect tab.is_disabled("Earlier session")
  for _ in 0..3 { tab.click("Later session") }
  expect tab.is_visible("Session 4 of 4") and tab.is_disabled("Later session")
  tab.type("Slide the faintest signal", "38")
  expect tab.is_visible("Session 1 of 1")
}

test "a target that's too low is drawn under the limit" {
  tab = open_tab("/")
  choose(tab, "Whirlpool Galaxy (M51)")
  expect elevations(tab, ".path polyline").all(it => it < 12.3)
  expect elevations(tab, ".path polyline").any(it => it > 12.1)
  expect tab.count(css("rect.session")) == 0
}

test "a session's steps can be read without a pointer" {
  tab = open_tab("/")
  tab.press_in(css("summary"), "enter")
  steps = tab.texts(css(".step-list li"))
  expect steps.size == 2 + 4 * 16
  expect steps[..4] == [
    "20:54 Turning, 5 min",
    "20:59 Calibration, 8 min",
    "21:07 Turning, 1 min",
    "21:08 Exposure, 20 min",
  ]
  expect steps[65] == "03:16 Calibration, 2 min"
}

test "a shared session's steps name each scan's target" {
  tab = open_with("A, 200, -42, 175; B, 201, -42, 70; C, 202, -42, 175", group: "Field")
  tab.click(css("summary"))
  expect tab.texts(css(".step-list li")).map(step => step[6..]).filter(it => it[0] != 'T') == [
    "Calibration, 8 min",
    "Exposure of A, 4 min",
    "Exposure of B, 13 min",
    "Calibration, 2 min",
    "Exposure of B, 12 min",
    "Exposure of C, 4 min",
    "Calibration, 2 min",
  ]
  expect tab.attribute(css(".steps > :nth-child(6)"), "data-tip") == "Exposure of B, 13 min"
}

test "a member's chart has its own path, in each of its group's sessions" {
  tab = open_with("N1, 190, 38, 20; N2, 212, 36, 20", group: "Field")
  choose(tab, "N2")
  expect tab.is_visible("Session 3 of 5") and tab.count(css(".observed")) == 1
  expect elevations(tab, ".path.is-exposure:not(.observed) polyline").any(it => it > 23.0)
  tab.click("Earlier session")
  expect tab.is_visible("N2, which has no scan in this session")
  expect tab.count(css(".observed")) == 0 and tab.count(css("rect.session")) == 1
}

// By 2027 each has moved 0.14° south, so it peaks at 59.44° less the declination in its name.
test "a named calibrator's path is drawn, even if it's too low for there to be a session" {
  (name, peak, sessions) = each(("J1330+3500", 24.44, 1), ("J1330+5000", 9.44, 0))
  tab = open_with("N, 13:30, 40, 110")
  enter(tab, "Calibrator", name)
  drawn = elevations(tab, ".path.is-calibration polyline")
  expect drawn.any(it => it > peak - 0.1) and drawn.all(it => it < peak + 0.1)
  expect tab.count(css("rect.session")) == sessions
  expect tab.has_text(css("svg.day + figcaption"), name)
}
