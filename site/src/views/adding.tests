import test_tabs { css, open_tab, role, wait }
import ./helpers { open_empty, paste, requested }

with test_tabs

test "a famous source's position is filled in, and the new target is selected" {
  tab = open_tab("/")
  tab.click("Add a target")
  tab.type("Source name", "m87")
  tab.click(role(:option, "Virgo A (M87)"))
  tab.click("Add")
  expect tab.value("Name") == "Virgo A (M87)" and tab.value("Declination") == "+12:23:28.0"
  expect tab.texts(css(".verdict .sum dd"))[1] == "3 h 16 min"
  expect tab.count(css(".target-row")) == 7 and tab.count(css("dialog[open]")) == 0
  tab.click("Add a target")
  expect tab.value("Source name") == "" and tab.value("Declination, J2000") == ""
}

test "a form that's half filled says what's missing, and adds nothing if it's canceled" {
  tab = open_tab("/")
  tab.click("Add a target")
  tab.click("Add")
  expect tab.is_visible("The target needs a name.")
  tab.type("Source name", "My field")
  tab.type("Right ascension, J2000", "10:00")
  tab.click("Add")
  expect tab.has_text(css("dialog .alert"), "The declination must be")
  tab.click("Cancel")
  expect tab.count(css(".target-row")) == 6
  tab.click("Add a target")
  expect tab.value("Source name") == ""
}

test "a pasted list waits until its mistakes are mended, and is undone in one step" {
  tab = open_tab("/")
  tab.click("Paste a list")
  expect tab.is_disabled("Add 0 targets")
  tab.type("One target on each line", "One, 10:00, -20, 35\nTwo, 11:00")
  expect tab.has_text(css(".mistakes"), "Line 2:") and tab.is_disabled("Add 1 target")
  tab.type("One target on each line", "One, 10:00, -20, 35\nTwo, 11:00, 80")
  tab.click("Add 2 targets")
  expect tab.texts(css(".target-row small"))[6..] == ["L band · 35 µJy", "L band · 25 µJy"]
  tab.click("Undo")
  expect tab.count(css(".target-row")) == 6
  tab.click("Paste a list")
  expect tab.value("One target on each line") == ""
}

test "Escape doesn't throw away a list that's being mended" {
  tab = open_tab("/")
  tab.click("Paste a list")
  tab.type("One target on each line", "One, 10:00, -20\nTwo, 11:00")
  tab.press("escape")
  tab.click("Paste a list")
  expect tab.value("One target on each line") == "One, 10:00, -20\nTwo, 11:00"
}

test "what's typed in any field of a dialog stays until it's added or canceled" {
  (button, field) = each(
    ("Add a target", "Source name"),
    ("Add a target", "Right ascension, J2000"),
    ("Add a target", "Declination, J2000"),
    ("Paste a list", "One target on each line"),
    ("Paste a list", "Group"),
  )
  tab = open_tab("/")
  tab.click(button)
  tab.type(field, "12:34")
  if field == "Source name" { tab.press("escape") }  // The first closes the suggestions.
  tab.press("escape")
  expect tab.count(css("dialog[open]")) == 0
  tab.click("Schedule")
  tab.click("Targets")
  tab.click(button)
  expect tab.value(field) == "12:34"
  tab.click("Cancel")
  tab.click(button)
  expect tab.value(field) == ""
}

test "a line that's taken for a comment isn't left out in silence" {
  tab = open_tab("/")
  tab.click("Paste a list")
  tab.type("One target on each line", "North, 10:00, -20\n#2 south, 10:00, -22")
  expect tab.is_visible("Line 2 starts with #, so it's left out.")
    and tab.is_enabled("Add 1 target")
}

test "a double click on Add leaves the signal as it was pasted, and the slider still works after" {
  tab = open_empty()
  tab.resize(1024, 700)
  tab.click("Paste a list")
  tab.type("One target on each line", "C, 10, -40, 10")
  tab.double_click("Add 1 target")
  expect tab.texts(css(".target-row small")) == ["L band · 10 µJy"]
  expect requested(tab) == "25 h 33 min"
  tab.click("Undo")
  expect tab.count(css(".target-row")) == 0
  tab.click("Redo")

  wait(1s)
  (signal, slider) = ("Faintest signal, µJy", "Slide the faintest signal")
  tab.click(slider)
  expect tab.value(signal) == "100.0"
  tab.press("right")
  expect tab.value(signal) == "110.0"
  box = tab.bounding_box(slider)
  tab.point_at(slider, box.width / 2.0, box.height / 2.0)
  tab.pointer_down()
  tab.point_at(slider, box.width, box.height / 2.0)
  tab.pointer_up()
  expect tab.value(signal) == "10000.0"
}

test "a double click on Cancel changes nothing" {
  tab = open_tab("/")
  tab.resize(1024, 850)
  tab.click("Add a target")
  tab.double_click("Cancel")
  expect tab.value("Faintest signal, µJy") == "10.0" and requested(tab) == "85 h 58 min"
  expect tab.is_disabled("Undo")
  tab.click("Schedule")
  expect tab.is_visible("13 sessions")
}

test "a list with a decimal comma can't be added until it's mended" {
  tab = open_empty()
  tab.click("Paste a list")
  tab.type("One target on each line", "B, 150, -21\n{each("A, 150, -20,5", "A, 150,25, 20")}")
  expect tab.is_disabled(css("dialog button.primary"))
  [mistake] = tab.texts(css(".mistakes li")) else panic("there's one")
  expect mistake.starts_with("Line 2: Use a decimal point")
  tab.type("One target on each line", "A, 150, -20.5")
  tab.click("Add 1 target")
  expect requested(tab) == "4 h 29 min"
}

test "commas that are all spaced alike part the cells, and with tabs a name may have any" {
  tab = open_empty()
  paste(tab, each("A, 150, -20, 5", "A,150,-20,5", "G1,2, north\t150\t-20\t5"))
  expect tab.texts(css(".target-row small")) == ["L band · 5 µJy"]
  expect requested(tab) == "109 h 54 min"
}
