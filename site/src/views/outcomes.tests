import csv
import test_tabs { open_tab }
import ../page_helpers { column_texts, open_with_shifts }

with test_tabs

test "the downloads have the page's figures, and a name can't run as a formula" {
  tab = open_with_shifts(["=Ana, 2027-04-03, 11:00, 13:00, 20"])
  tab.click("Who gains or loses")
  for file in ["Every worker's difference (CSV)", "Every payslip line (CSV)"] {
    tab.click("Download")
    tab.click(file)
  }

  files = tab.downloads().map(file => csv.rows(file.text(), ',').map(row => row.join(",")))
  expect files[0]
    == ["Worker,Paid minutes,Current,Proposed,Difference", "'=Ana,120,60.00,50.00,-10.00"]
  expect files[1][1..] == [
    "'=Ana,Current,2027-03-29,Weekend,50.00,120,20.00,60.00",
    "'=Ana,Proposed,2027-03-29,Plain time,0.00,60,20.00,20.00",
    "'=Ana,Proposed,2027-03-29,Weekend,50.00,60,20.00,30.00",
  ]
}

test "a worker can be found by name" {
  tab = open_tab("/")
  tab.type("Search", "novak")
  expect column_texts(tab, ".outcomes", 1) == ["Lena Novak"]
}
