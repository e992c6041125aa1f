import test_tabs { BrowserTab, css, open_tab }
import ../page_helpers { blocks, drag_over, open_with_shifts, point_at_hour, sample_totals, totals }

with test_tabs

test "each chart's bands are drawn with what they pay" {
  tab = open_tab("/")
  expect blocks(tab, 5) == ["+30% 00:00–06:00", "+50% 12:00–20:00", "+50% 20:00–24:00"]
  expect tab.count(css(".day:nth-child(6) .replaced.premium-night")) == 1
  expect tab.attribute(css(".day:nth-child(2) .block:first-child"), "style")
    == "left: 0%; width: 25%;"

  tab.click("Current chart")
  expect blocks(tab, 5) == ["+75% 00:00–06:00", "+50% 06:00–22:00", "+75% 22:00–24:00"]
  expect blocks(tab, 0) == ["+125% 00:00–06:00", "+100% 06:00–22:00", "+125% 22:00–24:00"]
  expect tab.count(css(".week .replaced")) == 0
}

test "the bars under a day mark the half hours that the proposal changes" {
  tab = open_tab("/")
  expect tab.count(css(".day:nth-child(2) .crew .gain")) == 20
  expect tab.count(css(".day:nth-child(2) .crew .loss")) == 0
  expect tab.count(css(".day:nth-child(6) .crew .loss")) == 28
}

test "a bar's height is the number of shifts at work, against the busiest half hour" {
  tab = open_with_shifts(["Ana, 2027-03-30, 00:00, 01:00, 20", "Bo, 2027-03-30, 00:30, 01:00, 20"])
  heights = [1, 2, 3].filter_map(slot => {
    tab.attribute(css(".day:nth-child(2) .crew > :nth-child({slot})"), "style")
  })

  expect heights == ["height: 50%;", "height: 100%;", "height: 0%;"]
}

fn shown_week(tab: BrowserTab) -> List<Text> { tab.texts(css(".key [aria-pressed=true]")) }

test "an ordinary week shows what the holidays hide, and changes no pay" {
  set_time_limit(120s)
  tab = open_tab("/")
  expect shown_week(tab) == ["Week with holidays"]
  tab.click("Holiday")
  for chart in ["Current chart", "Proposed chart"] {
    tab.click(chart)
    drag_over(tab, (1, 0.0), (6, 23.5))
  }

  // The bars under Saturday from 06:00 to 12:00.
  losses = css(".day:nth-child(6) .crew > .loss:nth-child(n+13):nth-child(-n+24)")
  expect blocks(tab, 5)[2] == "+100% 12:00–20:00" and tab.count(losses) == 0
  expect totals(tab) == sample_totals

  tab.click("Ordinary week")
  expect blocks(tab, 5) == ["+30% 00:00–06:00", "+50% 12:00–20:00", "+50% 20:00–24:00"]
  expect tab.count(losses) == 12 and totals(tab) == sample_totals
  point_at_hour(tab, 5, 13.0)
  expect tab.has_text(css(".readout"), "Sat 13:00–13:30: Weekend +50%. ")

  tab.click("Week with holidays")
  expect blocks(tab, 5)[2] == "+100% 12:00–20:00" and totals(tab) == sample_totals
}

test "an ordinary week stays while other layers are painted, and leaves the Holiday paint" {
  set_time_limit(120s)
  tab = open_tab("/")
  for target in ["Ordinary week", "Current chart", "Weekend"] { tab.click(target) }
  expect tab.is_disabled("Undo")
  drag_over(tab, (0, 10.0), (0, 11.5))
  expect blocks(tab, 0) == ["+25% 00:00–06:00", "+50% 10:00–12:00", "+25% 22:00–24:00"]
  tab.reload()
  expect shown_week(tab) == ["Week with holidays"]
  tab.click("Current chart")
  expect blocks(tab, 0)[2] == "+100% 10:00–12:00"
}

fn paint_set_hours(tab: BrowserTab) {
  for target in ["Set hours", "Paint"] { tab.click(target) }
}

test "choosing the Holiday layer brings the holidays back, and so does painting on it" {
  set_time_limit(120s)
  tab = open_tab("/")
  for target in ["Holiday", "Ordinary week"] { tab.click(target) }
  expect shown_week(tab) == ["Ordinary week"]
  each(tab.click("Holiday"), drag_over(tab, (1, 10.0), (1, 11.0)), paint_set_hours(tab))
  expect shown_week(tab) == ["Week with holidays"] and blocks(tab, 0)[1] == "+100% 06:00–20:00"
}
