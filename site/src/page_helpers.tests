import test_tabs { BrowserTab, css }

// The factory's pay under the current chart and the proposed one.
pub fn totals(tab: BrowserTab) -> List<Text> { tab.texts(css(".summary .figure"))[..2] }

// Columns count from 1.
pub fn column_texts(tab: BrowserTab, table: Str, column: Int) -> List<Text> {
  tab.texts(css("{table} tbody tr > :nth-child({column})"))
}
