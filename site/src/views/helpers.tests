// What the page tests share: ways to open the page, to work it and to read it.
import test_tabs { BrowserTab, css, open_tab }

// The page, as it starts when the browser has kept this text.
pub fn open_saved(text: Str) -> BrowserTab {
  tab = open_tab("/")
  tab.store(:unsent, "proposal", text)
  tab.reload()
  tab
}

pub fn open_empty() -> BrowserTab { open_saved(`{"year":2027}`) }

// A proposal for 2027 that has just these targets.
pub fn open_with(lines: Str, group: Str = "") -> BrowserTab {
  tab = open_empty()
  paste(tab, lines, group: group)
  tab
}

// The lines have semicolons between them.
pub fn paste(tab: BrowserTab, lines: Str, group: Str = "") {
  tab.click("Paste a list")
  tab.type("One target on each line", lines.replace("; ", "\n"))
  tab.type(css("dialog input"), group)
  tab.click(css("dialog button.primary"))
}

pub fn choose(tab: BrowserTab, name: Str) { tab.click(css(".target-row strong", text: name)) }

pub fn drag_above(tab: BrowserTab, name: Str, other: Str) {
  tab.drag(css(".target-row strong", text: name), css(".target-row strong", text: other))
}

// This is for the fields that only count once they're entered.
pub fn enter(tab: BrowserTab, field: Str, text: Str) {
  tab.type(field, text)
  tab.press("enter")
}

// Gives Open a file that has this text.
pub fn upload(tab: BrowserTab, text: Str) {
  tab.add_file("mine.json", "application/json", text.bytes)
  tab.type(css("input[type=file]"), "mine.json")
}

// The text of the one file that this button gives.
pub fn download(tab: BrowserTab, button: Str) -> Text {
  before = tab.downloads().size
  tab.click(button)
  expect tab.downloads().size == before + 1
  tab.downloads()[before].text()
}

// The targets' names, in the list's order.
pub fn listed(tab: BrowserTab) -> List<Text> { tab.texts(css(".target-row strong")) }

// The proposal's request, and then its exposure, calibration and turning.
pub fn total(tab: BrowserTab) -> List<Text> { tab.texts(css(".totals .sum dd")) }

pub fn requested(tab: BrowserTab) -> Text { total(tab)[0] }
