import test_tabs { BrowserTab, becomes_true, css, open_tab }
import ../rules/samples { field, fornax_line }
import ./helpers { download, enter, listed, open_with, paste }

with test_tabs

fn open_schedule() -> BrowserTab {
  tab = open_tab("/")
  tab.click("Schedule")
  tab
}

fn cells(tab: BrowserTab, column: Int) -> List<Text> {
  tab.texts(css("tbody tr > :nth-child({column})"))
}

fn column_sum(tab: BrowserTab, column: Int) -> Int {
  cells(tab, column).sum(cell => cell.to_int() else panic("it's a number"))
}

// The download's lines, less their quotes. The first is its heading.
fn csv_lines(tab: BrowserTab) -> List<Text> {
  download(tab, "Download CSV").replace(`"`, "").lines().map(line => line)
}

test "the sessions are listed in order of time, and add up to the hours requested" {
  tab = open_schedule()

  // The calibrator is lowest at the end, when it's 3 h 14 min past its peak at declination -45°.
  expect tab.texts(css("tbody tr:first-child > *")) == [
    "20 Apr 2027", "Centaurus A", "Autumn", "20:54–03:18", "10:14–16:39", "J1323-4452", "49.7°",
    "307", "40", "37", "384",
  ]
  expect cells(tab, 2).map(name => name[..2]).join(" ") == "Ce Ce Ce Ce Sa Sa Sa Sc Sc Fo Fo Ta Ta"
  expect [8, 9, 10, 11].map(column => column_sum(tab, column)) == [4003, 494, 661, 5158]
}

test "the chart has a color for each target that's booked" {
  tab = open_schedule()
  expect List.filled_by(6, shade => tab.count(css(".year .shade-{shade} rect")))
    == [4, 2, 3, 2, 2, 0]
  expect tab.texts(css("figcaption span:has(.shade-2)")) == ["Sagittarius A*"]
}

test "the download has every session" {
  tab = open_schedule()
  lines = csv_lines(tab)
  expect lines.size == 14
  expect lines[1]
    == "2027-04-20,20:54–03:18,10:14–16:39,Autumn,Centaurus A,J1323-4452,49.7,307,40,37,384,"
  expect lines[0].ends_with(",Requested (min),Members")
}

test "with no targets, the schedule says so" {
  tab = open_tab("/")
  for _ in 0..6 { tab.click("Remove this target") }
  tab.click("Schedule")
  expect tab.is_visible("There are no sessions yet. Add a target that can be observed.")
  expect tab.is_disabled("Download CSV")
}

test "a shared session is one row, under the group's name, and the download has its members" {
  tab = open_with(field, group: "Field")
  tab.click("Schedule")
  expect [2, 6, 8, 9, 10, 11].flat_map(column => cells(tab, column))
    == ["Field", "J1323-4452", "33", "14", "11", "58"]
  [_, line] = csv_lines(tab) else panic("there's one row")
  expect line.contains(",Field,J1323-4452,") and line.ends_with(",33,14,11,58,A 11; B 11; C 11")
}

test "the schedule and its download have a named calibrator" {
  tab = open_with(fornax_line)
  enter(tab, "Calibrator", " j0334−4008 ")
  tab.click("Schedule")
  expect [2, 6, 11].flat_map(column => cells(tab, column)) == ["Fornax A", "J0334-4008", "249"]
  [_, line] = csv_lines(tab) else panic("there's one row")
  expect line.contains(",Fornax A,J0334-4008,") and line.ends_with(",196,28,25,249,")
}

test "a group's only booked member is spread evenly, and with a second each window is filled" {
  tab = open_with("W, 202.5, 47.2, 110", group: "field")
  paste(tab, "A, 200, -42, 17.7", group: "FIELD")
  expect tab.texts(css(".target-row .danger")) == ["Too low"]
  tab.click("Schedule")
  expect [2, 8, 9, 10, 11].map(column => cells(tab, column).join(" "))
    == ["FIELD FIELD", "196 196", "28 28", "25 25", "249 249"]

  tab.click("Targets")
  paste(tab, "B, 201, -42, 350", group: "Field")
  tab.click("Schedule")
  [_, first, second] = csv_lines(tab) else panic("there are two rows")
  expect first.ends_with(",387,48,45,480,A 387") and second.ends_with(",6,10,8,24,A 5; B 1")
}

test "a search narrows the table but not the download, and doesn't find dates" {
  tab = open_schedule()
  tab.type(css("input[type=search]"), "Fornax")
  expect becomes_true(2s, () => cells(tab, 2) == ["Fornax A", "Fornax A"])
  expect csv_lines(tab).size == 1 + 13
  tab.type(css("input[type=search]"), "20 Apr")
  expect becomes_true(2s, () => tab.screen().contains("No results"))
}

test "a name that looks like a formula is shown as typed, and is marked as text in the download" {
  tab = open_with("=1+1, 200, -42, 110")
  expect listed(tab) == ["=1+1"]
  tab.click("Schedule")
  [_, row] = csv_lines(tab) else panic("there's one row")
  expect row.contains(",'=1+1,") and row.ends_with(",11,10,7,28,")
}
