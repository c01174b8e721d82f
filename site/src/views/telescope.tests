import test_tabs { css, open_tab }

test "the receivers' figures are listed" with test_tabs {
  tab = open_tab("/")
  tab.click("Telescope")
  expect tab.count(css("tbody tr")) == 4
  expect tab.texts(css("tbody tr:nth-child(2) > *"))
    == ["L band", "900–1670 MHz", "70 µJy", "9.0 µJy", "20 min", "15°"]
}
