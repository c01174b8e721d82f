import test_tabs { BrowserTab, css, open_tab }
import ../rules/samples { fornax_line, grid }
import ./helpers { download, enter, open_with, paste }

with test_tabs

fn open_case() -> BrowserTab {
  tab = open_tab("/")
  tab.click("Technical case")
  tab
}

fn part(tab: BrowserTab, title: Str, within: Str) -> List<Text> {
  tab.texts(css("section[aria-label=\"{title}\"] {within}"))
}

test "the case states the request, and totals it by season and by target" {
  tab = open_case()
  expect part(tab, "Request", "p") == [
    "We request 85 h 58 min (5,158 minutes), in 13 sessions on 5 targets. That is 66 h 43 min of exposure, 8 h 14 min of calibration and 11 h 1 min of turning.",
  ]
  expect part(tab, "Hours by season", "tbody tr > :last-child")
    == ["25 h 33 min", "19 h 20 min", "27 h 2 min", "14 h 3 min", "85 h 58 min"]
  expect part(tab, "Hours by season", "tbody tr:nth-child(3) > *")
    == ["Spring, Sep–Nov", "4", "21 h 42 min", "2 h 20 min", "3 h", "27 h 2 min"]
  expect part(tab, "Hours by target", "tbody tr > :last-child")
    == ["25 h 33 min", "15 h 39 min", "19 h 20 min", "11 h 23 min", "14 h 3 min", "85 h 58 min"]
}

test "each target is justified, and the flagged one is explained" {
  tab = open_case()
  notes = part(tab, "Targets", "p")
  expect notes.size == 5
  expect notes[1].starts_with(
    "Fornax A. J2000 03:22:41.70 -37:12:30.0. A 5σ detection of 20 µJy in the UHF band takes 12 h 37 min of exposure, which brings the noise down to 4.00 µJy."
  )
  expect notes[1].ends_with(
    "It is observed with the Sun down, in 2 sessions, from 19 Nov 2027 to 20 Nov 2027."
  )
  expect part(tab, "Not requested", "p")
    == ["Whirlpool Galaxy (M51). It climbs to only 12.2°, and the dishes can't point below 15°."]
}

test "the cover details go into the case, and the year moves the sessions" {
  tab = open_case()
  tab.type("Title", " ")
  tab.type("Investigator", "A. Botha")
  tab.type("Observing year", "2030")
  tab.type("Scientific aim", "First.\n\nSecond.")
  tab.reload()
  tab.click("Technical case")
  expect tab.texts(css(".sheet h2")) == ["Untitled proposal"]
  expect tab.texts(css(".byline")) == ["A. Botha · Korhaan Array · March 2030 to February 2031"]
  expect part(tab, "Aim", "p") == ["First.", "Second."]
  expect part(tab, "Targets", "p")[0].ends_with("Apr 2030.")
}

test "the copy and the download have the same case" {
  tab = open_case()
  tab.click("Copy")
  text = download(tab, "Download")
  expect tab.copied() == text
  expect text.contains(
    "\nWinter, Jun–Aug: 19 h 20 min = 14 h 11 min exposure + 1 h 54 min calibration + 3 h 15 min turning\n"
  )
  expect text.contains("\nNOT REQUESTED\n\nWhirlpool Galaxy (M51): It climbs")
}

test "a long list of targets with one name is tabled in full" {
  tab = open_tab("/")
  paste(tab, "Total, 13:00, -40, 350; ".repeat(30))
  tab.click("Technical case")
  hours = part(tab, "Hours by target", "tbody tr > :last-child")
  expect hours.count(it => it == "18 min") == 30 and hours[35] == "94 h 58 min"
}

test "a case with no targets requests nothing" {
  tab = open_tab("/")
  for _ in 0..6 { tab.click("Remove this target") }
  tab.click("Technical case")
  expect tab.texts(css(".sheet h3")) == ["Aim", "Request", "Hours by season", "Method"]
  expect part(tab, "Request", "p")[0].starts_with("No time is requested")
}

test "the printout is the case alone" {
  tab = open_case()
  expect tab.is_visible("Print") and tab.is_visible("Save a copy")
  tab.set_printing(true)
  expect tab.is_visible("Hours by season")
  expect not tab.is_visible("Print") and not tab.is_visible("Save a copy")
}

test "a group has one line, one paragraph and a table of the members that are booked" {
  tab = open_with("A, 200, -42, 175; D, 62, -62, 110; B, 220, -42, 175", group: "Field")
  paste(tab, "Lone, 100, -30, 350")
  tab.click("Technical case")
  expect part(tab, "Request", "p")[0].contains("in 2 sessions on 3 targets")
  expect part(tab, "Hours by target", "tbody tr > :first-child") == ["Field", "Lone", "Total"]
  expect part(tab, "Hours by target", "tbody tr:first-child > *")
    == ["Field", "1", "8 min", "10 min", "10 min", "28 min"]
  [group, _] = part(tab, "Targets", "p") else panic("there are two paragraphs")
  expect group.starts_with(
    "Field. This group has 2 targets in the L band, with 8 min of exposure in all. Its calibrator is J1427-4206, which is 12.4° from the farthest member, and is visited after every round of 20 minutes or less. It needs no darkness, and is observed in one session, on "
  )
  expect part(tab, "Targets", "tbody tr > *") == [
    "A", "13:20:00.00 -42:00:00.0", "175 µJy", "5σ", "4 min",
    "B", "14:40:00.00 -42:00:00.0", "175 µJy", "5σ", "4 min",
  ]
  expect part(tab, "Not requested", "p")[0]
    .starts_with("D. It would fit alone, but no calibrator serves it along with A.")
  expect part(tab, "Method", "p").any(it => it.contains("A round is a turn, one or more scans"))

  expect download(tab, "Download").contains(
    "\n\nA: J2000 13:20:00.00 -42:00:00.0, 175 µJy at 5σ, 4 min exposure\nB: J2000 14:40:00.00"
  )
}

test "a large group is tabled in full" {
  tab = open_with(grid(198.0, 8, -42.0, 5, 350), group: "Field")
  tab.click("Technical case")
  expect part(tab, "Targets", "tbody tr > :last-child") == List.filled(40, "1 min")
  expect part(tab, "Hours by target", "tbody tr > :last-child") == ["1 h 45 min", "1 h 45 min"]
}

test "the case says which calibrators the investigator chose, and why one of hers can't serve" {
  tab = open_with(fornax_line)
  enter(tab, "Calibrator", "J0334-4008")
  paste(tab, "A, 200, -42, 110; B, 201, -42, 110; D, 195, -42, 110", group: "Field")
  enter(tab, "Calibrator", "J1427-4206")
  paste(tab, "E, 200, -42, 110")
  paste(tab, "F, 200, -42, 110", group: "Other")
  tab.click("Technical case")
  notes = part(tab, "Targets", "p")
  expect notes.map(note => note.contains("investigator")) == [true, true, false, false]
  expect notes[0].contains(
    "Its calibrator is J0334-4008, 3.7° away, which is visited after every 20 minutes of exposure or sooner. The investigator chose this calibrator. It needs"
  )
  expect notes[1].contains(
    "Its calibrator is J1427-4206, which is 12.4° from the farthest member, and is visited after every round of 20 minutes or less. The investigator chose this calibrator. It needs"
  )
  expect part(tab, "Not requested", "p") == [
    "D. The investigator's calibrator, J1427-4206, is 16.1° away, and the L band's reach is 15°.",
  ]
}
