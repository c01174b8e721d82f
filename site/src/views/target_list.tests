import test_tabs { css, open_tab }
import ../rules/samples { field, grid }
import ./helpers { choose, drag_above, enter, open_with, paste, requested, total }

with test_tabs

test "the list has each member's group and exposure, and the group's time once" {
  tab = open_with("A, 200, -42, 175; B, 201, -42, 70; C, 202, -42, 175", group: "Field")
  expect tab.texts(css(".target-row .name")) == ["Field", "Field", "Field"]
  expect tab.texts(css(".target-row .hours"))
    == ["4 min exposure", "25 min exposure", "4 min exposure"]
  expect tab.texts(css(".target-row .requested")) == ["56 min for the group"]
  expect total(tab) == ["56 min", "33 min", "12 min", "11 min"]
  choose(tab, "B")
  expect tab.texts(css(".verdict .sum dd")) == total(tab)
  expect tab.texts(css(".verdict .share")) == [
    "These figures are for the group Field, with 3 members booked. This one gets 25 min of the exposure.",
  ]
}

test "a receiver that's chosen for one member is the group's, in one step of Undo" {
  tab = open_with(field, group: "Field")
  expect total(tab) == ["58 min", "33 min", "14 min", "11 min"]
  choose(tab, "B")
  tab.type("Receiver", "s_band")
  expect tab.texts(css(".target-row small")) == List.filled(3, "S band · 110 µJy")
  expect total(tab) == ["1 h 19 min", "42 min", "20 min", "17 min"]
  tab.click("Undo")
  expect tab.texts(css(".target-row small")) == List.filled(3, "L band · 110 µJy")
  expect requested(tab) == "58 min"
}

test "targets that are pasted into a group that's there take its settings" {
  tab = open_with("A, 200, -42, 110", group: "Field")
  tab.type("Receiver", "s_band")
  paste(tab, "B, 201, -42, 110; C, 202, -42, 110", group: " field ")
  expect requested(tab) == "1 h 19 min"
}

test "a member is flagged for want of a shared calibrator, and its button takes it out" {
  tab = open_with(
    "W, 202.5, 47.2, 110; A, 200, -42, 110; B, 201, -42, 110; D, 62, -62, 110; C, 202, -42, 110",
    group: "Field",
  )
  expect tab.texts(css(".target-row .danger")) == ["Too low", "No shared calibrator"]
  expect tab.texts(css(".target-row .requested")) == ["58 min for the group"]
  choose(tab, "D")
  expect tab.has_text(css(".verdict p"), "no calibrator serves it along with A and B.")
  tab.click("Take it out of the group")
  expect tab.value("Group") == "" and tab.texts(css(".target-row .hours"))[3] == "28 min"
  expect requested(tab) == "1 h 26 min"
}

test "a target joins a group once its name is entered, whatever its case" {
  tab = open_tab("/")
  enter(tab, "Group", "Lobes")
  expect requested(tab) == "85 h 58 min"
  choose(tab, "Fornax A")
  for name in ["LOBES", "LOBES 2"] { tab.type("Group", name) }
  tab.press("enter")
  expect tab.value("Receiver") == "uhf" and requested(tab) == "85 h 58 min"
  enter(tab, "Group", "LOBES")
  expect tab.value("Receiver") == "l_band" and tab.value("Darkness") == "any_time"
  expect tab.texts(css(".verdict h3")) == ["No calibrator"]
  tab.click("Undo")
  expect tab.value("Group") == "LOBES 2" and tab.value("Receiver") == "uhf"
}

// `stet profile` on this test shows how long each change takes.
test "a change to one of 200 pointings reaches the total" {
  set_time_limit(120s)
  tab = open_with(grid(196.0, 20, -42.0, 10, 110), group: "Field")
  expect total(tab)[1] == "36 h 40 min" and tab.is_visible("Fits in 7 sessions")
  enter(tab, "Faintest signal, µJy", "70")
  expect total(tab)[1] == "36 h 54 min"
}

test "a group carries on as its members are removed, from either end" {
  (order, totals) = each(
    (["D", "B", "A", "W"], ["43 min", "28 min", "0 min", "0 min"]),
    (["W", "A", "B", "D"], ["1 h 11 min", "56 min", "28 min", "0 min"]),
  )
  tab = open_with("W, 202.5, 47.2, 110; A, 200, -42, 110; B, 201, -42, 110", group: "Field")
  paste(tab, "D, 62, -62, 110", group: "Other")
  for i, name in order {
    choose(tab, name)
    tab.click("Remove this target")
    expect requested(tab) == totals[i]
  }

  for _ in order { tab.click("Undo") }
  expect tab.texts(css(".target-row .requested"))
    == ["43 min for the group", "28 min for the group"]
}

test "a target that's crowded out may be booked once it's dragged above its rival" {
  set_time_limit(120s)
  tab = open_with("A, 200, -45, 2.2; B, 202, 35, 4")
  for name in ["A", "B"] {
    choose(tab, name)
    tab.type("Season", "winter")
  }

  expect tab.texts(css(".target-row .hours")) == ["524 h 8 min", "Crowded out"]
  expect tab.has_text(css(".verdict p"), "It needs 127 h 37 min of exposure")
  expect tab.has_text(css(".verdict p"), "leave room for 104 h 26 min")
  drag_above(tab, "B", "A")
  expect tab.texts(css(".target-row .hours")) == ["160 h 9 min", "524 h 33 min"]
}
