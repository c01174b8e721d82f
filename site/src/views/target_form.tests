import test_tabs { BrowserTab, css, open_tab }
import ./target_list { choose, field, open_group, paste, total }
import ./toolbar { open_text }

with test_tabs

pub fn open_fornax() -> BrowserTab { open_group("Fornax A, 03:22:41.7, -37:12:30, 25", group: "") }

fn open_centaurus() -> BrowserTab {
  open_group("Centaurus A, 13:25:27.6, -43:01:09, 110", group: "")
}

pub fn name_calibrator(tab: BrowserTab, name: Str) {
  tab.type("Calibrator", name)
  tab.press("enter")
}

fn saved_copy(tab: BrowserTab) -> Text {
  tab.click("Save a copy")
  tab.downloads()[0].text()
}

fn expect_all_show(tab: BrowserTab, name: Str) {
  for member in tab.texts(css(".target-row strong")) {
    choose(tab, member)
    expect tab.value("Calibrator") == name
  }
}

test "Fornax A is booked once she names a calibrator, which is saved and is for it alone" {
  tab = open_fornax()
  expect tab.texts(css(".verdict h3")) == ["No calibrator"]
  name_calibrator(tab, " j0334−4008 ")
  expect tab.value("Calibrator") == "J0334-4008" and tab.is_visible("Fits in 1 session")
  expect tab.has_text(css(".verdict p"), "Its calibrator is J0334-4008, 3.7° away")
  expect total(tab) == ["4 h 9 min", "3 h 16 min", "28 min", "25 min"]

  tab.reload()
  other = open_tab("/", browser: "laptop")
  open_text(other, saved_copy(tab))
  expect other.value("Calibrator") == "J0334-4008" and total(other)[0] == "4 h 9 min"

  paste(tab, "Fornax A, 03:22:41.7, -37:12:30, 25", "")
  expect tab.texts(css(".target-row .hours")) == ["4 h 9 min", "No calibrator"]
  tab.click("Telescope")
  expect not tab.texts(css(".calibrators li")).has("J0334-4008")
}

test "a name counts on leaving the field, and one Undo or a blank gives the choice back" {
  tab = open_centaurus()
  tab.type("Calibrator", "J1427-4206")
  expect total(tab) == ["28 min", "11 min", "10 min", "7 min"]
  tab.press("tab")
  expect total(tab) == ["30 min", "11 min", "10 min", "9 min"]
  expect tab.has_text(css(".verdict p"), "J1427-4206, 11.4° away")
  if each(true, false) { tab.click("Undo") } else { name_calibrator(tab, " ") }
  expect total(tab)[0] == "28 min" and tab.has_text(css(".verdict p"), "J1323-4452")
  expect tab.value("Calibrator") == ""
}

test "a named calibrator that's beyond the reach is flagged, and the page offers to choose" {
  tab = open_centaurus()
  name_calibrator(tab, "J1427-4206")
  tab.type("Receiver", "s_band")
  expect tab.texts(css(".verdict p")) == [
    "The investigator's calibrator, J1427-4206, is 11.4° away, and the S band's reach is 10°. No time is requested for it.",
  ]
  tab.click("Let the page choose")
  expect total(tab) == ["35 min", "14 min", "12 min", "9 min"]
  expect tab.value("Calibrator") == "" and tab.has_text(css(".verdict p"), "J1323-4452")
}

test "one that may be the target is flagged, and the page doesn't offer what it hasn't got" {
  tab = open_fornax()
  name_calibrator(tab, "J0322-3712")
  expect tab.has_text(css(".verdict p"), "J0322-3712, is 0.1° away, and may be the target itself")
  expect tab.count(css(".remedies button")) == 0
}

test "a bad name is refused by the form and by Open, with a sentence that shows the form" {
  set_time_limit(120s)
  tab = open_centaurus()
  name_calibrator(tab, "J1427-4206")
  text = saved_copy(tab)
  bad = each(
    "3C 286",
    "J334-4008",
    "J0334 4008",
    "J2400-4008",
    "J0360-4008",
    "J0334-4060",
    "J0334-9001",
  )
  name_calibrator(tab, bad)
  expect tab.value("Calibrator") == bad and total(tab)[0] == "30 min"
  expect tab.texts(css(".entry small")) == [
    "This must be blank, or a real position written as in J0334-4008: J, hours and minutes, a sign, then degrees and minutes. The plan still uses J1427-4206.",
  ]

  other = open_tab("/", browser: "laptop")
  open_text(other, text.replace("J1427-4206", bad))
  expect other.has_text(css(".toast"), "written as in J0334-4008")
  name_calibrator(other, bad)
  expect other.has_text(css(".entry small"), "The plan still uses the page's choice.")
  expect total(other)[0] == "85 h 58 min" and other.is_disabled("Undo")
}

test "a calibrator that's named on one member is the group's, in the form and in a file" {
  set_time_limit(120s)
  tab = open_group(field)
  choose(tab, "B")
  name_calibrator(tab, "J1427-4206")
  expect_all_show(tab, "J1427-4206")
  expect total(tab) == ["1 h 4 min", "33 min", "14 min", "17 min"]

  (before, after) = saved_copy(tab).cut_text("J1427-4206")
  open_text(tab, "{before}{each("J1323-4452", "")}{after else ""}")
  expect tab.has_text(css(".toast"), "members need the same receiver, calibrator")
  tab.click("Undo")
  expect total(tab)[0] == "58 min"
}

test "a member that joins takes the calibrator, and its flag's button blanks the whole group's" {
  tab = open_group(field)
  name_calibrator(tab, "J1427-4206")
  paste(tab, "D, 195, -42, 110", "Field")
  expect tab.value("Calibrator") == "J1427-4206" and total(tab)[0] == "1 h 4 min"
  expect tab.has_text(css(".verdict p"), "J1427-4206, is 16.1° away")
  tab.click("Let the page choose")
  expect_all_show(tab, "")
  expect total(tab) == ["1 h 13 min", "44 min", "16 min", "13 min"]
  expect tab.has_text(css(".verdict"), "Its calibrator is J1323-4452")
}
