import test_tabs { BrowserTab, css, open_tab }
import ./helpers { choose, enter, listed, open_with, paste, requested, total }

with test_tabs

fn figures(tab: BrowserTab) -> List<Text> { tab.texts(css(".verdict .sum dd")) }

test "half the signal takes four times the exposure, and the total follows" {
  tab = open_tab("/")
  enter(tab, "Faintest signal, µJy", "70")
  expect figures(tab) == ["46 min", "25 min", "12 min", "9 min"]
  enter(tab, "Faintest signal, µJy", "35")
  expect figures(tab) == ["2 h 13 min", "1 h 40 min", "18 min", "15 min"]
  expect tab.texts(css(".verdict h3")) == ["Fits in 1 session"]
  expect requested(tab) == "62 h 38 min"
}

test "the significance and the receiver change the exposure" {
  tab = open_tab("/")
  enter(tab, "Significance, σ", "3")
  expect figures(tab)[1] == "7 h 21 min"
  tab.type("Receiver", "uhf")
  expect figures(tab)[1] == "18 h 9 min"
}

test "the verdict gives the calibrator and the time that the target is up" {
  tab = open_tab("/")
  expect tab.texts(css(".verdict p")) == [
    "It climbs to 77.5°, and is above the 15° limit for 13 h 4 min a day. Its calibrator is J1323-4452, 1.9° away, which is visited after every 20 minutes of exposure or sooner.",
  ]
}

test "a season moves the hours, and can be taken off again" {
  tab = open_tab("/")
  tab.type("Season", "summer")
  expect tab.texts(css(".seasons dd:first-of-type"))
    == ["0 min", "19 h 20 min", "27 h 2 min", "39 h 36 min"]
  tab.type("Season", "Best of the year")
  expect tab.texts(css(".seasons dd:first-of-type"))[0] == "25 h 33 min"
}

test "a target that's moved out of reach is flagged, and its hours are left out" {
  tab = open_tab("/")
  enter(tab, "Declination", "70")
  expect tab.value("Declination") == "+70:00:00.0"
  expect tab.texts(css(".verdict p"))
    == ["It never rises over the Karoo. No time is requested for it."]
  expect requested(tab) == "60 h 25 min"
  expect tab.texts(css(".left-out")) == ["2 targets left out"]
}

test "a slip in a position stays in its field to be mended, and changes nothing" {
  tab = open_tab("/")
  enter(tab, "Right ascension", "25:00")
  expect tab.value("Right ascension") == "25:00" and tab.is_disabled("Undo")
  expect tab.texts(css(".entry small")) == [
    "This must be hours such as 13:25:27.6, or degrees under 360. The plan still uses 13:25:27.60.",
  ]
  enter(tab, "Right ascension", "15")
  expect tab.value("Right ascension") == "01:00:00.00" and tab.count(css(".entry small")) == 0
  enter(tab, "Right ascension", "oops")
  tab.click("Undo")
  expect tab.value("Right ascension") == "13:25:27.60" and tab.count(css(".entry small")) == 0
}

test "a number that makes no sense changes nothing, and Escape puts the old one back" {
  (field, text, kept, why) = each(
    ("Faintest signal, µJy", "0", "10.0", "0.1 to 1000000"),
    ("Faintest signal, µJy", "1.25", "10.0", "one decimal"),
    ("Faintest signal, µJy", "", "10.0", "0.1 to 1000000"),
    ("Significance, σ", "101", "5", "1 to 100"),
  )
  tab = open_tab("/")
  enter(tab, field, text)
  expect tab.has_text(css(".entry small"), why) and tab.is_disabled("Undo")
  tab.press("escape")
  expect tab.value(field) == kept and tab.count(css(".entry small")) == 0
}

test "an entry that's left half way goes to its own target, and not to the next" {
  tab = open_tab("/")
  tab.type("Faintest signal, µJy", "35")
  choose(tab, "Fornax A")
  expect tab.texts(css(".target-row small"))[..2] == ["L band · 35 µJy", "UHF band · 20 µJy"]
  expect tab.value("Name") == "Fornax A"
}

test "the slider steps through round fluxes" {
  tab = open_tab("/")
  tab.type("Slide the faintest signal", "38")
  expect tab.value("Faintest signal, µJy") == "100.0"
}

test "a name that's typed key by key is undone in one step" {
  tab = open_tab("/")
  for name in ["", "N", "NGC 5128"] { tab.type("Name", name) }
  expect tab.texts(css(".editor h2"))[0] == "NGC 5128"
  tab.click("Undo")
  expect tab.value("Name") == "Centaurus A" and tab.is_disabled("Undo")
}

test "a name stays in its field as it was typed, and a blank one gets a stand-in elsewhere" {
  tab = open_tab("/")
  (typed, shown) = each((" NGC 5128 ", "NGC 5128"), (" ", "Unnamed target"))
  tab.type("Name", typed)
  expect tab.value("Name") == typed and listed(tab)[0] == shown
}

test "every target can be removed, and brought back" {
  tab = open_tab("/")
  for _ in 0..6 { tab.click("Remove this target") }
  expect tab.is_visible("Where shall we point?")
  expect total(tab) == ["0 min", "0 min", "0 min", "0 min"]
  tab.click("Undo")
  expect tab.value("Name") == "Whirlpool Galaxy (M51)"
}

test "two tabs keep each other's changes, and neither can undo the other's" {
  first = open_tab("/")
  second = open_tab("/")
  enter(first, "Faintest signal, µJy", "35")
  enter(second, "Significance, σ", "10")
  expect figures(first)[1] == "6 h 40 min" and figures(second) == figures(first)
  expect first.is_disabled("Undo") and not second.is_disabled("Undo")
}

test "work goes on when the browser's storage is full" {
  tab = open_tab("/")
  tab.set_storage_full(true)
  enter(tab, "Faintest signal, µJy", "35")
  expect figures(tab)[1] == "1 h 40 min"
}

test "a flag offers a change that clears it" {
  tab = open_tab("/")
  choose(tab, "Sagittarius A*")
  tab.type("Receiver", "s_band")
  expect tab.texts(css(".verdict h3")) == ["No calibrator"]
  expect tab.texts(css(".remedies button")) == ["Use the L band"]
  tab.click("Use the L band")
  expect tab.texts(css(".verdict h3")) == ["Fits in 3 sessions"]
    and tab.value("Receiver") == "l_band"
}

test "a target that's crowded out is only offered what fits in the time that's left" {
  tab = open_tab("/")
  tab.click("New")
  paste(tab, "First, 13:25, -43, 2; Second, 13:25, -43, 2")
  tab.type("Season", "autumn")
  choose(tab, "Second")
  tab.type("Season", "autumn")
  expect tab.texts(css(".verdict h3")) == ["Crowded out"]
  expect tab.count(css(".remedies button")) == 2
  tab.click(css(".remedies button:last-child"))
  expect tab.has_text(css(".verdict h3"), "Fits in")
}

test "a flag's button keeps the target's new name, and may put out the members below it" {
  set_time_limit(120s)
  tab = open_with("A, 200, -42, 1; B, 201, -42, 3; C, 202, -42, 3", group: "Field")
  tab.type("Season", "winter")
  expect tab.texts(css(".target-row .danger")) == ["Too faint"] and requested(tab) == "562 h 55 min"
  tab.type("Name", "Deep")
  tab.click("Settle for 2 µJy")
  expect tab.value("Name") == "Deep" and requested(tab) == "634 h 25 min"
  expect tab.texts(css(".target-row .danger")) == List.filled(2, "Too little time together")
  choose(tab, "B")
  expect tab.has_text(css(".verdict p"), "along with Deep")
  tab.click("Undo")
  expect requested(tab) == "562 h 55 min" and listed(tab)[0] == "Deep"
}

test "the most that can be asked for is flagged with its true exposure" {
  tab = open_tab("/")
  tab.type("Receiver", "hydrogen")
  enter(tab, "Significance, σ", "100")
  enter(tab, "Faintest signal, µJy", "0.1")
  expect tab.has_text(css(".verdict p"), "It needs 294,000,000,000 h of exposure")
}

test "a target that's only up by day is flagged until daylight is allowed" {
  tab = open_tab("/")
  enter(tab, "Declination", "43")
  tab.type("Season", "spring")
  tab.type("Darkness", "full")
  expect tab.texts(css(".verdict h3")) == ["Not up in the dark"]
  tab.type("Darkness", "any_time")
  expect tab.has_text(css(".verdict h3"), "Fits in")
}

test "a double click on Remove doesn't take the first target too" {
  tab = open_tab("/")
  choose(tab, "Tarantula Nebula")
  tab.double_click("Remove this target")
  expect listed(tab)[0] == "Centaurus A"
}

type Press = click | double_click | held_enter

test "however Remove is pressed, just the chosen target goes" {
  set_time_limit(120s)
  (place, press) = (each(0, 3, 5), each(Press.click, Press.double_click, Press.held_enter))
  tab = open_tab("/")
  var names = listed(tab)
  choose(tab, names.remove(place))
  match press {
    :click => tab.click("Remove this target")
    :double_click => tab.double_click("Remove this target")
    :held_enter => {
      tab.focus("Remove this target")
      tab.key_down("enter")
      for _ in 0..3 { tab.key_repeat("enter") }
      tab.key_up("enter")
    }
  }

  expect listed(tab) == names
}
