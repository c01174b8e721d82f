import test_tabs { BrowserTab, css, open_tab }
import ./helpers { choose, enter }

with test_tabs

fn spot(tab: BrowserTab, selector: Str) -> Text {
  "{tab.attribute(css(selector), "cx") else ""},{tab.attribute(css(selector), "cy") else ""}"
}

test "targets and the chosen calibrator are drawn where Hammer's formula puts them" {
  tab = open_tab("/")
  expect spot(tab, `.target[data-tip="Centaurus A"]`) == "251.9,212.8"
  expect spot(tab, ".target.flagged") == "252.1,64.7"
  expect spot(tab, ".spotlight .chosen") == "253.4,215.6"
}

test "a click on the map selects that target, and the ring follows its receiver" {
  tab = open_tab("/")
  tab.click(css(`.target[data-tip="Fornax A"]`))
  expect tab.value("Name") == "Fornax A"
  expect tab.texts(css(".spotlight text")) == ["Fornax A"]
  expect tab.is_visible("A calibrator has to lie within the 20° ring.")
}

fn outline(tab: BrowserTab, selector: Str) -> Text {
  tab.attribute(css(selector), "points") else ""
}

test "the ring is at the receiver's reach, and the red zone begins at +44.3°" {
  tab = open_tab("/")

  // These points are 15° and 20° due north of Centaurus A, and at twelve hours on the zone's edge.
  expect outline(tab, ".spotlight polyline").contains("247.4,188.8")
  tab.type("Receiver", "uhf")
  expect outline(tab, ".spotlight polyline").contains("246.4,180.5")
  expect outline(tab, "polygon.too-low").contains("280.0,69.5")
}

fn mark(tab: BrowserTab) -> Text { tab.attribute(css(".spotlight .named"), "d") else "" }

test "the selected target's named calibrator is marked, whether it's booked or flagged" {
  tab = open_tab("/")
  choose(tab, "Fornax A")
  enter(tab, "Calibrator", "J0334-4008")
  expect mark(tab).starts_with("M440.2,217.6 ") and tab.is_visible("J0334-4008, which you named")
  enter(tab, "Calibrator", "J0600-1000")
  expect mark(tab).starts_with("M425.4,160.1 ")
  expect tab.texts(css(".verdict h3")) == ["Calibrator too far"]
  choose(tab, "Centaurus A")
  expect tab.count(css(".named, .is-named")) == 0 and tab.count(css(".calibrator")) == 99
}
