import test_tabs { BrowserTab, css, open_blank_tab, open_tab }
import ./page_helpers { blocks, drag_over, place_of, point_at_hour, sample_totals, totals }

with test_tabs

const plain_weekday: List<Text> = ["+30% 00:00–06:00", "+30% 20:00–24:00"]

fn readout(tab: BrowserTab) -> Text { tab.texts(css(".readout"))[0] }

test "a drag paints the chosen layer on the chart that's showing, and pay follows" {
  tab = open_tab("/")
  tab.click("Weekend")
  drag_over(tab, (5, 11.5), (5, 11.0))
  expect blocks(tab, 5)[1] == "+50% 11:00–20:00"

  // Ben gets half of $22.00 for that hour, and Hugo half of $19.60 for the 37 minutes before his
  // break. Ben's week is still under the threshold.
  expect totals(tab) == ["$12,340.65", "$12,368.43"]
  tab.click("Current chart")
  expect blocks(tab, 5)[1] == "+50% 06:00–22:00"
}

test "a drag that starts on the layer's own paint erases, and may leave the week" {
  tab = open_tab("/")
  drag_over(tab, (2, 22.0), (1, 24.5))
  expect blocks(tab, 1) == ["+30% 00:00–06:00", "+30% 20:00–22:00"]
  expect blocks(tab, 2) == blocks(tab, 1)
  expect blocks(tab, 3) == plain_weekday
}

test "a stroke is previewed, and Escape calls it off" {
  tab = open_tab("/")
  point_at_hour(tab, 5, 22.0)
  expect readout(tab) == "Sat 22:00–22:30: Weekend +50%, replacing Night. 2 shifts at work."
  point_at_hour(tab, 1, 10.0)
  tab.pointer_down()
  point_at_hour(tab, 2, 13.5)
  expect readout(tab) == "Painting Night: Tue–Wed 10:00–14:00"
  expect blocks(tab, 1)[1] == "+30% 10:00–14:00"
  (week, outline) = (tab.bounding_box(css(".hours")), tab.bounding_box(css(".marquee")))
  expect ((outline.x - week.x) * 24.0 / week.width).round() == 10.0
  expect ((outline.y - week.y) * 7.0 / week.height).round() == 1.0
  tab.press("escape")
  tab.pointer_up()
  expect blocks(tab, 1) == plain_weekday and totals(tab) == sample_totals
}

test "a finger paints, unless it's interrupted or joined by another" {
  tab = open_blank_tab()
  tab.add_touch_screen()
  tab.visit("/")
  ((left, y), (right, _)) = (place_of(tab, 1, 10.0), place_of(tab, 1, 13.5))
  week = css(".hours")
  tab.finger_down(week, left, y)
  tab.finger_move(week, right, y)
  tab.cancel_touch()
  expect blocks(tab, 1) == plain_weekday

  tab.finger_down(week, left, y)
  tab.finger_down(week, right, y, finger: 2)
  tab.finger_up(finger: 2)
  tab.finger_up()
  expect blocks(tab, 1) == plain_weekday

  tab.finger_down(week, left, y)
  tab.finger_move(week, right, y)
  tab.finger_up()
  expect blocks(tab, 1)[1] == "+30% 10:00–14:00"
}

test "the arrow keys and Space paint, and leaving the week drops an unfinished stroke" {
  tab = open_tab("/")
  tab.focus(css(".hours"))
  for key in ["left", "down", "space", "right", "right", "right", "space"] { tab.press(key) }
  expect blocks(tab, 1) == ["+30% 02:00–06:00", "+30% 20:00–24:00"]

  for key in ["down", "space", "left", "tab"] { tab.press(key) }
  expect blocks(tab, 2) == plain_weekday
}
