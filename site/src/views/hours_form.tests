import test_tabs { open_tab }
import ../page_helpers { blocks }

with test_tabs

test "hours that start on Sunday evening run into Monday, and equal times make a whole day" {
  tab = open_tab("/")
  tab.click("Weekend")
  tab.click("Set hours")
  for day in ["Mon", "Tue", "Wed", "Thu", "Fri"] { tab.click(day) }
  expect tab.is_disabled("Paint") and tab.is_disabled("Erase")
  tab.click("Sun")
  tab.type("To", "02:00")
  expect tab.is_visible("These hours run on into the next day.")
  tab.click("Paint")
  expect blocks(tab, 0)[..2] == ["+130% 00:00–02:00", "+130% 02:00–06:00"]

  tab.click("Night")
  tab.click("Set hours")
  tab.type("From", "00:00")
  tab.type("To", "00:00")
  tab.click("Erase")
  expect blocks(tab, 4) == [] and blocks(tab, 5)[0] == "+30% 00:00–06:00"
}
