import test_tabs { BrowserTab, css, open_tab }

// The factory's pay under the current chart and the proposed one.
pub fn totals(tab: BrowserTab) -> List<Text> { tab.texts(css(".summary .figure"))[..2] }

// The words of each notice by the totals.
pub fn notice_texts(tab: BrowserTab) -> List<Text> { tab.texts(css("main > .notice span")) }

// Columns count from 1.
pub fn column_texts(tab: BrowserTab, table: Str, column: Int) -> List<Text> {
  tab.texts(css("{table} tbody tr > :nth-child({column})"))
}

// What's painted on a day, from left to right, as in "+25% 00:00–06:00". Day 0 is Monday.
pub fn blocks(tab: BrowserTab, day: Int) -> List<Text> {
  block = ".day:nth-child({day + 1}) .block"
  times = tab.texts(css("{block} small"))
  var described = List<Text>()
  for index, rate in tab.texts(css("{block} b")) { described.push("{rate} {times[index]}") }
  described
}

// The middle of a half hour, in pixels from the week's top left corner.
pub fn place_of(tab: BrowserTab, day: Int, hour: F64) -> (F64, F64) {
  box = tab.bounding_box(css(".hours"))
  (box.width * (hour + 0.25) / 24.0, box.height * (F64(day) + 0.5) / 7.0)
}

pub fn point_at_hour(tab: BrowserTab, day: Int, hour: F64) {
  (x, y) = place_of(tab, day, hour)
  tab.point_at(css(".hours"), x, y)
}

// Drags from one day and hour to another.
pub fn drag_over(tab: BrowserTab, from: (Int, F64), to: (Int, F64)) {
  point_at_hour(tab, from.0, from.1)
  tab.pointer_down()
  point_at_hour(tab, to.0, to.1)
  tab.pointer_up()
}

pub const sample_totals: List<Text> = ["$12,340.65", "$12,351.39"]

pub fn enter(tab: BrowserTab, field: Str, text: Str) {
  tab.type(field, text)
  tab.press("enter")
}

// Opens the page with these lines in place of the sample's timesheet.
pub fn open_with_shifts(lines: [Str]) -> BrowserTab {
  tab = open_tab("/")
  tab.click("Paste shifts")
  tab.click("Clear")
  if not lines.is_empty() { tab.paste("Shifts", lines.join("\n")) }
  tab
}

// Each shift in the open dialog, as in "$160.00 $172.00 +$12.00".
pub fn shift_amounts(tab: BrowserTab) -> List<Text> {
  (pays, changes) = (tab.texts(css(".shift .pay b")), tab.texts(css(".shift .change span")))
  List.filled_by(changes.size, row => "{pays[2 * row]} {pays[2 * row + 1]} {changes[row]}")
}

// Gives the chart on show overtime after 8 hours a day, and Overtime 2 at 100% after 3 hours.
pub fn pay_daily_overtime(tab: BrowserTab) {
  enter(tab, "Overtime after, in hours a day", "8")
  enter(tab, "Overtime 2 rate", "100")
  enter(tab, "Overtime 2 after, in hours of overtime in a working day", "3")
}
