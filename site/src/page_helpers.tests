import test_tabs { BrowserTab, css, open_tab }

// The factory's pay under the current chart and the proposed one.
pub fn totals(tab: BrowserTab) -> List<Text> { tab.texts(css(".summary .figure"))[..2] }

// The words of each notice by the totals.
pub fn notice_texts(tab: BrowserTab) -> List<Text> { tab.texts(css("main > .notice span")) }

// Columns count from 1.
pub fn column_texts(tab: BrowserTab, table: Str, column: Int) -> List<Text> {
  tab.texts(css("{table} tbody tr > :nth-child({column})"))
}

// What's painted on a day, from left to right, as in "+25% 00:00–06:00". Day 0 is Monday.
pub fn blocks(tab: BrowserTab, day: Int) -> List<Text> {
  block = ".day:nth-child({day + 1}) .block"
  times = tab.texts(css("{block} small"))
  var described = List<Text>()
  for index, rate in tab.texts(css("{block} b")) { described.push("{rate} {times[index]}") }
  described
}

// The middle of a half hour, in pixels from the week's top left corner.
pub fn place_of(tab: BrowserTab, day: Int, hour: F64) -> (F64, F64) {
  box = tab.bounding_box(css(".hours"))
  (box.width * (hour + 0.25) / 24.0, box.height * (F64(day) + 0.5) / 7.0)
}

pub fn point_at_hour(tab: BrowserTab, day: Int, hour: F64) {
  (x, y) = place_of(tab, day, hour)
  tab.point_at(css(".hours"), x, y)
}

// Drags from one day and hour to another.
pub fn drag_over(tab: BrowserTab, from: (Int, F64), to: (Int, F64)) {
  point_at_hour(tab, from.0, from.1)
  tab.pointer_down()
  point_at_hour(tab, to.0, to.1)
  tab.pointer_up()
}

pub const sample_totals: List<Text> = ["$12,340.65", "$12,351.39"]

// The labels of the overtime settings' fields.
pub const weekly_field = "Overtime after, in hours a week"
pub const daily_field = "Overtime after, in hours a day"
pub const rest_field = "Rest between working days, in hours"
pub const overtime_2_rate_field = "Overtime 2 rate"
pub const overtime_2_after_field = "Overtime 2 after, in hours of overtime in a working day"

pub fn enter(tab: BrowserTab, field: Str, text: Str) {
  tab.type(field, text)
  tab.press("enter")
}

// Opens the page with these lines in place of the sample's timesheet.
pub fn open_with_shifts(lines: [Text]) -> BrowserTab {
  tab = open_tab("/")
  tab.click("Paste shifts")
  tab.click("Clear")
  if not lines.is_empty() { tab.paste("Shifts", lines.join("\n")) }
  tab
}

// Opens the page in a browser that has this plan saved.
pub fn open_saved(plan: Str) -> BrowserTab {
  tab = open_tab("/")
  tab.store(:local, "plan", plan)
  tab.reload()
  tab
}

// The page saved the sample like this when it only had overtime by the week.
pub const old_sample: Str = embed "views/plan_before_daily_overtime.json"

pub table Download | menu_item: Str {
  differences      | "Every worker's difference (CSV)"
  pay_lines        | "Every payslip line (CSV)"
  shifts           | "Every shift's pay (CSV)"
}

// Returns the file's text.
pub fn download(tab: BrowserTab, file: Download) -> Text {
  earlier = tab.downloads().size
  for target in ["Who gains or loses", "Download", file.menu_item] { tab.click(target) }
  expect tab.downloads().size == earlier + 1
  tab.downloads()[earlier].text()
}

// Each shift in the open dialog, as in "$160.00 $172.00 +$12.00".
pub fn shift_amounts(tab: BrowserTab) -> List<Text> {
  (pays, changes) = (tab.texts(css(".shift .pay b")), tab.texts(css(".shift .change span")))
  List.filled_by(changes.size, row => "{pays[2 * row]} {pays[2 * row + 1]} {changes[row]}")
}

// Gives the chart on show Overtime 2, at 100% after 3 hours.
pub fn pay_overtime_2(tab: BrowserTab) {
  enter(tab, overtime_2_rate_field, "100")
  enter(tab, overtime_2_after_field, "3")
}

// Gives the chart on show overtime after 8 hours a day, and then Overtime 2.
pub fn pay_daily_overtime(tab: BrowserTab) {
  enter(tab, daily_field, "8")
  pay_overtime_2(tab)
}
