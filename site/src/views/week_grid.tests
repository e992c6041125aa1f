import test_tabs { css, open_tab }
import ../page_helpers { blocks, open_with_shifts }

with test_tabs

test "each chart's bands are drawn with what they pay" {
  tab = open_tab("/")
  expect blocks(tab, 5) == ["+30% 00:00–06:00", "+50% 12:00–20:00", "+50% 20:00–24:00"]
  expect tab.count(css(".day:nth-child(6) .replaced.premium-night")) == 1
  expect tab.attribute(css(".day:nth-child(2) .block:first-child"), "style")
    == "left: 0%; width: 25%;"

  tab.click("Current chart")
  expect blocks(tab, 5) == ["+75% 00:00–06:00", "+50% 06:00–22:00", "+75% 22:00–24:00"]
  expect blocks(tab, 0) == ["+125% 00:00–06:00", "+100% 06:00–22:00", "+125% 22:00–24:00"]
  expect tab.count(css(".week .replaced")) == 0
}

test "the bars under a day mark the half hours that the proposal changes" {
  tab = open_tab("/")
  expect tab.count(css(".day:nth-child(2) .crew .gain")) == 20
  expect tab.count(css(".day:nth-child(2) .crew .loss")) == 0
  expect tab.count(css(".day:nth-child(6) .crew .loss")) == 28
}

test "a bar's height is the number of shifts at work, against the busiest half hour" {
  tab = open_with_shifts(["Ana, 2027-03-30, 00:00, 01:00, 20", "Bo, 2027-03-30, 00:30, 01:00, 20"])
  heights = [1, 2, 3].filter_map(slot => {
    tab.attribute(css(".day:nth-child(2) .crew > :nth-child({slot})"), "style")
  })

  expect heights == ["height: 50%;", "height: 100%;", "height: 0%;"]
}
