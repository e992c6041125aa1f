import test_tabs { BrowserTab, css }

// The factory's pay under the current chart and the proposed one.
pub fn totals(tab: BrowserTab) -> List<Text> { tab.texts(css(".summary .figure"))[..2] }

// Columns count from 1.
pub fn column_texts(tab: BrowserTab, table: Str, column: Int) -> List<Text> {
  tab.texts(css("{table} tbody tr > :nth-child({column})"))
}

// What's painted on a day, from left to right, as in "+25% 00:00–06:00". Day 0 is Monday.
pub fn blocks(tab: BrowserTab, day: Int) -> List<Text> {
  block = ".day:nth-child({day + 1}) .block"
  times = tab.texts(css("{block} small"))
  var described = List<Text>()
  for index, rate in tab.texts(css("{block} b")) { described.push("{rate} {times[index]}") }
  described
}
