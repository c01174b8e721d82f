import test_tabs { BrowserTab, css, open_tab }
import ../rules/samples { centaurus_line, field, fornax_line }
import ./helpers { choose, download, enter, listed, open_with, paste, requested, total, upload }

with test_tabs

fn expect_all_show(tab: BrowserTab, name: Str) {
  for member in listed(tab) {
    choose(tab, member)
    expect tab.value("Calibrator") == name
  }
}

test "Fornax A is booked once she names a calibrator, which is saved and is for it alone" {
  tab = open_with(fornax_line)
  expect tab.texts(css(".verdict h3")) == ["No calibrator"]
  enter(tab, "Calibrator", " j0334−4008 ")
  expect tab.value("Calibrator") == "J0334-4008" and tab.is_visible("Fits in 1 session")
  expect tab.has_text(css(".verdict p"), "Its calibrator is J0334-4008, 3.7° away")
  expect total(tab) == ["4 h 9 min", "3 h 16 min", "28 min", "25 min"]

  tab.reload()
  other = open_tab("/", browser: "laptop")
  upload(other, download(tab, "Save a copy"))
  expect other.value("Calibrator") == "J0334-4008" and requested(other) == "4 h 9 min"

  paste(tab, fornax_line)
  expect tab.texts(css(".target-row .hours")) == ["4 h 9 min", "No calibrator"]
  tab.click("Telescope")
  expect not tab.texts(css(".calibrators li")).has("J0334-4008")
}

test "a calibrator counts on leaving its field, and one Undo or a blank gives the choice back" {
  tab = open_with(centaurus_line)
  tab.type("Calibrator", "J1427-4206")
  expect total(tab) == ["28 min", "11 min", "10 min", "7 min"]
  tab.press("tab")
  expect total(tab) == ["30 min", "11 min", "10 min", "9 min"]
  expect tab.has_text(css(".verdict p"), "J1427-4206, 11.4° away")
  if each(true, false) { tab.click("Undo") } else { enter(tab, "Calibrator", " ") }
  expect requested(tab) == "28 min" and tab.has_text(css(".verdict p"), "J1323-4452")
  expect tab.value("Calibrator") == ""
}

test "a named calibrator that's beyond the reach is flagged, and the page offers to choose" {
  tab = open_with(centaurus_line)
  enter(tab, "Calibrator", "J1427-4206")
  tab.type("Receiver", "s_band")
  expect tab.texts(css(".verdict p")) == [
    "The investigator's calibrator, J1427-4206, is 11.4° away, and the S band's reach is 10°. No time is requested for it.",
  ]
  tab.click("Let the page choose")
  expect total(tab) == ["35 min", "14 min", "12 min", "9 min"]
  expect tab.value("Calibrator") == "" and tab.has_text(css(".verdict p"), "J1323-4452")
}

test "a named calibrator that may be the target is flagged, with no offer that the page can't keep" {
  tab = open_with(fornax_line)
  enter(tab, "Calibrator", "J0322-3712")
  expect tab.has_text(css(".verdict p"), "J0322-3712, is 0.1° away, and may be the target itself")
  expect tab.count(css(".remedies button")) == 0
}

test "a bad name is refused by the form and by Open, with a sentence that shows the form" {
  set_time_limit(120s)
  tab = open_with(centaurus_line)
  enter(tab, "Calibrator", "J1427-4206")
  text = download(tab, "Save a copy")
  bad = each(
    "3C 286",
    "J334-4008",
    "J0334 4008",
    "J2400-4008",
    "J0360-4008",
    "J0334-4060",
    "J0334-9001",
  )
  enter(tab, "Calibrator", bad)
  expect tab.value("Calibrator") == bad and requested(tab) == "30 min"
  expect tab.texts(css(".entry small")) == [
    "This must be blank, or a real position written as in J0334-4008: J, hours and minutes, a sign, then degrees and minutes. The plan still uses J1427-4206.",
  ]

  other = open_tab("/", browser: "laptop")
  upload(other, text.replace("J1427-4206", bad))
  expect other.has_text(css(".toast"), "written as in J0334-4008")
  enter(other, "Calibrator", bad)
  expect other.has_text(css(".entry small"), "The plan still uses the page's choice.")
  expect requested(other) == "85 h 58 min" and other.is_disabled("Undo")
}

test "a calibrator that's named on one member is the group's, in the form and in a file" {
  set_time_limit(120s)
  tab = open_with(field, group: "Field")
  choose(tab, "B")
  enter(tab, "Calibrator", "J1427-4206")
  expect_all_show(tab, "J1427-4206")
  expect total(tab) == ["1 h 4 min", "33 min", "14 min", "17 min"]

  (before, after) = download(tab, "Save a copy").cut_text("J1427-4206")
  upload(tab, "{before}{each("J1323-4452", "")}{after else ""}")
  expect tab.has_text(css(".toast"), "members need the same receiver, calibrator")
  tab.click("Undo")
  expect requested(tab) == "58 min"
}

test "a member that joins takes the calibrator, and its flag's button blanks the whole group's" {
  tab = open_with(field, group: "Field")
  enter(tab, "Calibrator", "J1427-4206")
  paste(tab, "D, 195, -42, 110", group: "Field")
  expect tab.value("Calibrator") == "J1427-4206" and requested(tab) == "1 h 4 min"
  expect tab.has_text(css(".verdict p"), "J1427-4206, is 16.1° away")
  tab.click("Let the page choose")
  expect_all_show(tab, "")
  expect total(tab) == ["1 h 13 min", "44 min", "16 min", "13 min"]
  expect tab.has_text(css(".verdict"), "Its calibrator is J1323-4452")
}
