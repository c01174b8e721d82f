import test_tabs { TabStorageArea, css, open_tab }
import ../rules/samples { field }
import ./helpers { download, open_saved, open_with, requested, upload }

with test_tabs

test "a copy that's saved opens again, in another browser" {
  tab = open_tab("/")
  tab.type("Season", "summer")
  tab.type("Slide the faintest signal", "38")
  text = download(tab, "Save a copy")
  other = open_tab("/", browser: "laptop")
  upload(other, text)
  expect other.value("Season") == "summer" and requested(other) == "60 h 55 min"
}

test "a file that isn't a proposal, or breaks a limit, changes nothing" {
  target = `{"name":"A","position":{"ra":"1:00","dec":"-20"},"flux":0}`
  tab = open_tab("/")
  upload(tab, each("", "[1]", "\{}", `{"year":1999}`, "\{\"year\":2027,\"targets\":[{target}]}"))
  expect tab.has_text(css(".toast"), "That file isn't a proposal")
  expect requested(tab) == "85 h 58 min" and tab.is_disabled("Undo")
}

test "Open ignores a key that it doesn't know, so a misspelled signal gets the usual one" {
  tab = open_tab("/")
  (before, after) = download(tab, "Save a copy").cut_text(`"flux"`)
  upload(tab, before + `"Flux"` + (after else ""))
  expect tab.texts(css(".target-row small"))[0] == "L band · 25 µJy"
  expect tab.texts(css(".target-row .hours"))[0] == "4 h 9 min" and requested(tab) == "64 h 34 min"
}

test "New empties the proposal, and the keys undo and redo that" {
  tab = open_tab("/")
  tab.click("New")
  tab.click("New")
  expect requested(tab) == "0 min" and tab.texts(css("h1")) == ["Untitled proposal"]
  tab.press("ctrl+z")
  expect requested(tab) == "85 h 58 min"
  tab.press("ctrl+shift+z")
  expect requested(tab) == "0 min"
}

test "the example says that it's one until it's changed, and can be brought back" {
  tab = open_tab("/")
  tab.click("Start your own")
  expect not tab.is_visible("Start your own")
  tab.click("Show the example")
  expect requested(tab) == "85 h 58 min" and tab.is_visible("Start your own")
}

test "saved text that's damaged gives way to the example" {
  tab = open_tab("/")
  tab.store(each(TabStorageArea.unsent, TabStorageArea.local), "proposal", `{"year":"soon"}`)
  tab.reload()
  expect requested(tab) == "85 h 58 min"
}

test "someone's own work is only replaced if they agree" {
  tab = open_tab("/")
  tab.type("Slide the faintest signal", "38")
  if each(true, false) { tab.click("New") } else { upload(tab, `{"year":2028}`) }
  tab.click("Cancel")
  expect requested(tab) == "60 h 55 min"
  upload(tab, `{"year":2028}`)
  tab.click("Replace")
  expect requested(tab) == "0 min"
}

test "saved text that can't be read is owned up to, and can be downloaded" {
  tab = open_tab("/")
  tab.store(
    each(TabStorageArea.unsent, TabStorageArea.local),
    "proposal",
    `{"year":"soon","aim":"A week's work"}`,
  )
  tab.reload()
  expect tab.has_text(css("main"), "can't be read")
  expect download(tab, "Download what was saved") == `{"year":"soon","aim":"A week's work"}`
}

test "however the saved text is damaged, it's still offered after the example has been edited" {
  set_time_limit(120s)
  whole = json.encode(Proposal { ..example.galaxies(), title: "Mine" })
  damaged = each(
    whole[..whole.size / 2],
    whole.replace("l_band", "x_band")[..],
    whole.replace(`"id":2`, `"id":1`)[..],
    whole.replace("2027", "2051")[..],
  )
  tab = open_saved(whole)
  expect tab.texts(css("h1")) == ["Mine"] and not tab.is_visible("Download what was saved")
  tab.store(:unsent, "proposal", damaged)
  if each(true, false) { tab.reload() }
  tab.type("Name", "Edited")
  expect download(tab, "Download what was saved") == damaged
}

test "a group is saved with the proposal, and a file whose members disagree is refused" {
  tab = open_with(field, group: "Field")
  tab.reload()
  text = download(tab, "Save a copy")
  other = open_tab("/", browser: "laptop")
  (before, after) = text.cut_text("l_band")
  upload(other, "{before}s_band{after else ""}")
  expect other.has_text(
    css(".toast"),
    "members need the same receiver, calibrator, darkness and season",
  )
  expect requested(other) == "85 h 58 min"
  upload(other, text)
  expect requested(other) == "58 min"
}

test "a copy of the example that was saved before calibrators could be named has its old hours" {
  text = `
    {"title":"Winds and fossil lobes in the nearest galaxies","investigator":"Dr Naledi Jacobs",
    "aim":"We will map the faint outskirts of nearby galaxies, to learn how far black holes and young stars can drive their gas, and how long the traces last.",
    "year":2027,"targets":[
      {"id":1,"name":"Centaurus A","position":{"ra":"13:25:27.60","dec":"-43:01:09.0"},"receiver":"l_band","flux":10.0,"sigma":5,"darkness":"any_time","group":""},
      {"id":2,"name":"Fornax A","position":{"ra":"03:22:41.70","dec":"-37:12:30.0"},"receiver":"uhf","flux":20.0,"sigma":5,"darkness":"sun_down","group":""},
      {"id":3,"name":"Sagittarius A*","position":{"ra":"17:45:40.00","dec":"-29:00:28.0"},"receiver":"l_band","flux":12.0,"sigma":5,"darkness":"full","group":""},
      {"id":4,"name":"Sculptor Galaxy (NGC 253)","position":{"ra":"00:47:33.10","dec":"-25:17:18.0"},"receiver":"hydrogen","flux":900.0,"sigma":5,"darkness":"sun_down","group":""},
      {"id":5,"name":"Tarantula Nebula","position":{"ra":"05:38:38.00","dec":"-69:05:42.0"},"receiver":"l_band","flux":14.0,"sigma":5,"darkness":"any_time","season":"summer","group":""},
      {"id":6,"name":"Whirlpool Galaxy (M51)","position":{"ra":"13:29:52.70","dec":"+47:11:43.0"},"receiver":"l_band","flux":25.0,"sigma":5,"darkness":"any_time","group":""}
    ]}
    `
  tab = open_tab("/")
  tab.click("New")
  upload(tab, text)
  tab.click("Schedule")
  expect requested(tab) == "85 h 58 min" and tab.count(css("tbody tr")) == 13
}

test "a group that the browser kept before calibrators could be named has its old hours" {
  text = `
    {"year":2027,"targets":[
      {"id":1,"name":"A","position":{"ra":"13:20","dec":"-42"},"flux":110.0,"group":"Field"},
      {"id":2,"name":"B","position":{"ra":"13:24","dec":"-42"},"flux":110.0,"group":"Field"}
    ]}
    `
  tab = open_saved(text)
  expect requested(tab) == "43 min"
}

test "a named calibrator that an earlier version saved is still used" {
  text = `
    {"year":2027,"targets":[
      {"id":1,"name":"A","position":{"ra":"03:22:41.70","dec":"-37:12:30.0"},"calibrator":"J0334-4008"}
    ]}
    `
  tab = open_saved(text)
  expect tab.value("Calibrator") == "J0334-4008" and requested(tab) == "4 h 9 min"
}
