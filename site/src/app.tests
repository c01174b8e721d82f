import test_tabs { BrowserTab, becomes_true, css, open_tab, wait }
import ./rules/samples { field }
import ./views/helpers { choose, download, drag_above, listed, open_with, paste, total }

with test_tabs

// These were worked by hand. Centaurus A needs (5 × 70 / 10)² = 1,225 minutes, which is four
// sessions of 16 scans each, so it takes 1,225 + 4 × 13 + 64 × 4 = 1,533 minutes.
test "a first visit shows the example, with its hours" {
  tab = open_tab("/")
  expect tab.texts(css(".target-row .hours"))
    == ["25 h 33 min", "15 h 39 min", "19 h 20 min", "11 h 23 min", "14 h 3 min", "Too low"]
  expect total(tab) == ["85 h 58 min", "66 h 43 min", "8 h 14 min", "11 h 1 min"]
  expect tab.texts(css(".seasons dd:first-of-type"))
    == ["25 h 33 min", "19 h 20 min", "27 h 2 min", "14 h 3 min"]
}

// README.md walks through this one. It needs (70 × 5 ÷ 30)² minutes, which is 137 when rounded up.
test "a pasted line becomes a session, and then a technical case" {
  tab = open_tab("/")
  tab.click("New")
  tab.click("Technical case")
  tab.type("Observing year", "2027")
  tab.click("Targets")
  paste(tab, "Pictor A, 05:19:49.7, -45:46:44, 30")
  expect tab.is_visible("Fits in 1 session")
  expect tab.texts(css(".when")) == ["19 Dec 2027, 22:33–01:31 SAST"]
  expect tab.texts(css(".parts"))
    == ["2 h 17 min of exposure in 7 scans, 22 min of calibration and 19 min of turning"]
  expect tab.has_text(css(".verdict p"), "Its calibrator is J0538-4405")

  tab.click("Technical case")
  text = download(tab, "Download")
  lines = text.lines()
  expect lines.has(
    "We request 2 h 58 min (178 minutes), in 1 session on 1 target. That is 2 h 17 min of exposure, 22 min of calibration and 19 min of turning."
  )
  expect lines.has(
    "Summer, Dec–Feb: 2 h 58 min = 2 h 17 min exposure + 22 min calibration + 19 min turning"
  )
}

test "targets can be put in another order, and that can be undone and redone" {
  tab = open_tab("/")
  expect tab.is_disabled("Undo")
  drag_above(tab, "Fornax A", "Centaurus A")
  expect listed(tab)[..2] == ["Fornax A", "Centaurus A"]
  tab.click("Undo")
  expect listed(tab)[..2] == ["Centaurus A", "Fornax A"]
  tab.click("Redo")
  tab.reload()
  expect listed(tab)[..2] == ["Fornax A", "Centaurus A"]
}

test "no tab is wider than a phone" {
  tab = open_tab("/")
  if each(false, true) { paste(tab, field, group: "Field".repeat(12)) }
  tab.resize(360, 740)
  for name in ["Targets", "Schedule", "Technical case", "Telescope"] {
    tab.click(name)
    expect not tab.overflows_horizontally(css("html"))
  }
}

test "random use breaks nothing" {
  set_time_limit(120s)
  open_tab("/").run_random_steps(80)
}

test "random use of a group breaks nothing" {
  set_time_limit(120s)
  open_with("W, 202.5, 47.2; A, 200, -42, 15; D, 62, -62; B, 220, -42, 110", group: "Field")
    .run_random_steps(80)
}

test "on a phone, choosing a target brings its form into sight" {
  tab = open_tab("/")
  tab.resize(360, 740)
  choose(tab, "Fornax A")
  expect becomes_true(2s, () => tab.bounding_box(css("#editor")).y < 50.0)
  expect tab.attribute(css("svg.day"), "viewBox") == "0 10 400 216"
}

// No test can kill the browser, but only this area outlasts that.
test "a change is saved where a crash can't undo it" {
  tab = open_tab("/")
  tab.type("Name", "NGC 5128")
  expect (tab.stored(:unsent, "proposal") else "").contains("NGC 5128")
}

test "a proposal that an earlier version of the page saved is carried on with" {
  tab = open_tab("/")
  tab.store(:local, "proposal", `{"year":2028,"title":"Mine","aim":"To look."}`)
  tab.reload()
  tab.click("Technical case")
  expect tab.value("Title") == "Mine"
  tab.type("Title", "Still mine")
  tab.reload()
  tab.click("Technical case")
  expect tab.value("Title") == "Still mine" and tab.value("Scientific aim") == "To look."
}

// A shape can't take the focus, so the keyboard never sees its tooltip.
test "whatever a shape's tooltip tells is also written out somewhere" {
  tab = open_tab("/")
  tab.click(css("summary"))
  tips = [".target", ".steps i", ".year rect", ".calibrator"].map(
    shape => tab.count(css("{shape}[data-tip]"))
  )
  expect tab.count(css(":not(button)[data-tip]")) == tips.sum()
  expect tab.count(css(".target-row")) == tips[0] and tab.count(css(".step-list li")) == tips[1]
  tab.click("Schedule")
  expect tab.count(css(":not(button)[data-tip]")) == tips[2]
  expect tab.count(css("tbody tr")) == tips[2]
  tab.click("Telescope")
  expect tab.count(css(".calibrators li")) == tips[3]
}

// Opens a dialog, and fills it in.
fn open_dialog(tab: BrowserTab, opener: Str) {
  tab.click(opener)
  if opener == "Paste a list" { tab.type("One target on each line", "C, 10, -40, 10") }
  if opener == "Add a target" {
    tab.type("Source name", "C")
    tab.type("Right ascension, J2000", "10")
    tab.type("Declination, J2000", "-40")
  }
}

// What the page shows, what it has saved, and where the keyboard is.
fn state_of(tab: BrowserTab) -> (Text, Text?, Text) {
  focus = css(":focus")
  (
    tab.screen(),
    tab.stored(:unsent, "proposal"),
    if tab.count(focus) == 0 { "" } else { tab.name_of(focus) },
  )
}

test "a double click on a dialog's button does what one click does, whatever lies behind it" {
  set_time_limit(5m)
  (opener, button) = each(
    ("Add a target", "Add"),
    ("Add a target", "Cancel"),
    ("Paste a list", "Add 1 target"),
    ("Paste a list", "Cancel"),
    ("New", "Replace"),
    ("New", "Cancel"),
  )
  tab = open_tab("/")
  tab.type("Name", "Mine")
  for (width, behind) in [
    (1024, "Slide the faintest signal"),
    (1024, "Receiver"),
    (1024, "Calibrator"),
    (1024, "Sky map"),
    (700, css(".target-list li:nth-child(6) .target-row")[..]),
  ] {
    states = [false, true].map(is_double => {
      tab.resize(width, 800)
      open_dialog(tab, opener)

      // The dialog stays in the middle of the window, so this brings its button over the control.
      (front, back) = (tab.bounding_box(button), tab.bounding_box(behind))
      drop = back.y + back.height / 2.0 - front.y - front.height / 2.0
      tab.resize(width, 800 + (2.0 * drop).to_int_clamped())
      expect tab.bounding_box(button).overlaps(tab.bounding_box(behind))
      if is_double { tab.double_click(button) } else { tab.click(button) }
      state = state_of(tab)
      wait(10s)  // Any toast has gone by then.
      if button != "Cancel" { tab.click("Undo") }
      state
    })

    expect states[1] == states[0]
  }
}

// All that's shown, told by a tooltip or downloaded, with each target selected and on each tab.
fn all_text(tab: BrowserTab, name: Str) -> Text {
  var text = ""
  for selected in listed(tab) {
    choose(tab, selected)
    text.add("{tab.screen()} {tab.count(css("[data-tip*='{name}']"))} tips\n")
  }

  for (part, button) in [("Schedule", "Download CSV"), ("Technical case", "Download")] {
    tab.click(part)
    text.add("{tab.screen()} {tab.count(css("[data-tip*='{name}']"))} tips\n")
    text.add(download(tab, button))
  }

  tab.click("Targets")
  text
}

test "whatever shows a target's name follows it" {
  set_time_limit(120s)
  tab = open_with("Member, 200, -42, 110; Flagged, 62, -62, 110", group: "Field")
  paste(tab, "Single, 150, -20, 110")
  old_name = each("Member", "Flagged", "Single")
  choose(tab, old_name)
  tab.type("Name", "Vega")
  before = all_text(tab, "Vega")
  choose(tab, "Vega")
  tab.type("Name", "Mira")
  expect all_text(tab, "Mira") == before.replace("Vega", "Mira")
  expect not before.contains("Unnamed") and tab.count(css("[data-tip*='Unnamed']")) == 0

  choose(tab, "Mira")
  if old_name == "Flagged" { tab.click("Take it out of the group") }
  expect tab.value("Name") == "Mira"
  tab.click("Remove this target")
  expect tab.has_text(css(".toast"), "Mira was removed")
}
