import test_tabs { css, open_tab }

test "the receivers' figures are listed" with test_tabs {
  tab = open_tab("/")
  tab.click("Telescope")
  expect tab.count(css("tbody tr")) == 4
  expect tab.texts(css("tbody tr:nth-child(2) > *"))
    == ["L band", "900–1670 MHz", "70 µJy", "9.0 µJy", "20 min", "15°"]
}

test "the calibrators' names can be read without a pointer" with test_tabs {
  tab = open_tab("/")
  tab.click("Telescope")
  names = tab.texts(css(".calibrators li"))
  expect names.size == 99 and names[0] == "J0010-4153" and names[98] == "J2253+1608"
}
