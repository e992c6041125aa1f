import csv
import test_tabs { BrowserTab, open_tab }
import ../page_helpers {
  Download, column_texts, download, notice_texts, old_sample, open_saved, open_with_shifts,
  sample_totals, shift_amounts, totals,
}
import ../rules/money { Money, change_text, money_text }

with test_tabs

// Returns the differences, the payslip lines and then the shifts.
fn download_all(tab: BrowserTab) -> List<Text> { Download.all.map(file => download(tab, file)) }

test "the downloads have the page's figures, and a name can't run as a formula" {
  tab = open_with_shifts(["=Ana, 2027-04-03, 11:00, 13:00, 20"])
  files = download_all(tab).map(file => csv.rows(file, ',').map(row => row.join(",")))
  expect files[0]
    == ["Worker,Paid minutes,Current,Proposed,Difference", "'=Ana,120,60.00,50.00,-10.00"]
  expect files[1][1..] == [
    "'=Ana,Current,2027-03-29,Weekend,50.00,120,20.00,60.00",
    "'=Ana,Proposed,2027-03-29,Plain time,0.00,60,20.00,20.00",
    "'=Ana,Proposed,2027-03-29,Weekend,50.00,60,20.00,30.00",
  ]
  expect files[2][1..] == ["'=Ana,2027-04-03,11:00,13:00,120,20.00,60.00,50.00,-10.00"]
}

test "all three downloads end with the notices that are by the totals" {
  tab = open_with_shifts([
    "Worker, Date, Start, End, Rate, Dept",
    "Ana, 2027-03-30, 9:00, 5:00, 20, Paint",
    "Bo, 2027-03-30, 8x, 16:00, 20, Paint",
  ])
  ending: List<Text> = [
    "",
    "These totals leave out 1 line of the timesheet.",
    "These totals include 1 shift of over 16 hours.",
    "This column isn't used in the totals: Dept.",
  ]
  pay_lines: List<Text> = [
    "Ana,Current,2027-03-29,Plain time,0.00,780,20.00,260.00",
    "Ana,Current,2027-03-29,Night,25.00,420,20.00,175.00",
    "Ana,Proposed,2027-03-29,Plain time,0.00,660,20.00,220.00",
    "Ana,Proposed,2027-03-29,Night,30.00,540,20.00,234.00",
  ]
  files = download_all(tab).map(file => file.lines()[1..].map(line => Text(line)))
  expect files[0][0] == "Ana,1200,435.00,454.00,19.00" and files[0][1..] == ending
  expect files[1] == pay_lines + ending
  expect files[2][0] == "Ana,2027-03-30,09:00,05:00,1200,20.00,435.00,454.00,19.00"
  expect files[2][1..] == ending
}

test "whichever notices the totals have, each file is its figures and then just those" {
  set_time_limit(5m)
  (has_slip, is_long, has_notes) = (each(false, true), each(false, true), each(false, true))
  tab = open_with_shifts([
    "Worker, Date, Start, End, Rate{if has_notes { `, "=A1, ""b""", Note` } else { "" }}",
    "Ana, 2027-03-30, 06:00, {if is_long { "23:00" } else { "14:00" }}, 20",
    if has_slip { "nonsense" } else { "" },
  ])
  notices = notice_texts(tab)
  expect notices.size == Int(has_slip) + Int(is_long) + Int(has_notes)

  // A long shift has night hours too, which are a second line under each chart.
  sizes = [(2, 5), (if is_long { 5 } else { 3 }, 8), (2, 9)]
  for index, file in download_all(tab) {
    (row_count, width) = sizes[index]
    rows = csv.rows(file, ',')
    expect rows[..row_count].all(row => row.size == width)
    expect rows[row_count..].map(row => row.join("|")) == notices
    expect file.lines().get(row_count) == if notices.is_empty() { none } else { some("") }
    expect file.lines().count(line => line.is_empty()) == min(notices.size, 1)
  }
}

test "the sample's downloads end with their last figures" {
  files = download_all(open_tab("/"))
  expect files[0].ends_with("\r\nLena Novak,1920,873.60,873.60,0.00\r\n")
  expect files[1].ends_with(
    "\r\nLena Novak,Proposed,2027-03-29,Plain time,0.00,1920,27.30,873.60\r\n"
  )
  expect files[2].ends_with(
    "\r\nLena Novak,2027-04-02,09:00,17:30,480,27.30,218.40,218.40,0.00\r\n"
  )
}

// In every download, a row that has a negative amount is quoted.
fn unquoted_shifts(tab: BrowserTab) -> Text {
  download(tab, :shifts).replace("\u{feff}", "").replace(`"`, "")
}

test "shifts.csv has each priced shift, by worker and then in order of time" {
  tab = open_with_shifts([
    "Bo, 2027-04-10, 06:00, 14:00, 24",
    "Ana, 2027-04-07, 09:00, 05:00, 20",
    "Bo, 2027-04-06, 14:00, 22:00, 24",
    "Bo, 2027-04-06, 20:00, 23:00, 24",
  ])
  expect unquoted_shifts(tab).lines() == [
    "Worker,Date,Start,End,Paid minutes,Rate,Current,Proposed,Difference",
    "Bo,2027-04-06,14:00,22:00,480,24.00,192.00,206.40,14.40",
    "Bo,2027-04-10,06:00,14:00,480,24.00,288.00,216.00,-72.00",
    "Ana,2027-04-07,09:00,05:00,1200,20.00,435.00,454.00,19.00",
    "",
    "These totals leave out 1 line of the timesheet.",
    "These totals include 1 shift of over 16 hours.",
  ]
  expect tab.downloads()[0].name == "shifts.csv"
}

test "a shift's one row is dated by its start, leaves out its break, and ends at 24:00 at midnight" {
  tab = open_with_shifts([
    "Ana, 2027-04-11, 22:00, 06:00, 20",
    "Ana, 2027-04-13, 16:00, 00:00, 20, 60",
  ])
  expect unquoted_shifts(tab).lines()[1..] == [
    "Ana,2027-04-11,22:00,06:00,480,20.00,220.00,216.00,-4.00",
    "Ana,2027-04-13,16:00,24:00,420,20.00,150.00,161.00,11.00",
  ]
}

// The last three cells of a row are its current pay, its proposed pay and their difference.
fn amounts_in(row: [Text]) -> List<Money> {
  row[row.size - 3..].map(cell => Money.read(cell) else panic("that's an amount"))
}

// Many of the sample's shifts are worth a fraction of a cent.
test "the sample's shifts are the same in the dialogs and the download, and add up to the payslips" {
  set_time_limit(120s)
  tab = open_tab("/")
  files = download_all(tab)
  (workers, shifts) = (csv.rows(files[0], ','), csv.rows(files[2], ','))
  expect (workers.size, shifts.size) == (1 + 12, 1 + 52)
  for worker in workers[1..] {
    amounts = shifts.filter(row => row[0] == worker[0]).map(row => amounts_in(row))
    expect [0, 1, 2].map(column => amounts.sum(row => row[column])) == amounts_in(worker)
    tab.click(worker[0])
    expect shift_amounts(tab)
      == amounts.map(row => "{money_text(row[0])} {money_text(row[1])} {change_text(row[2])}")
    tab.click("Close")
  }
}

test "a worker can be found by name" {
  tab = open_tab("/")
  tab.type("Search", "novak")
  expect column_texts(tab, ".outcomes", 1) == ["Lena Novak"]
}

// The page downloaded these for the sample when it only had overtime by the week.
const old_differences: Str = embed "sample_differences.csv"
const old_pay_lines: Str = embed "sample_pay_lines.csv"

test "the sample keeps its totals and its first two downloads, and so does an old save of it" {
  tab = each(open_tab("/"), open_saved(old_sample))
  expect totals(tab) == sample_totals and not tab.screen().contains("couldn't be read")
  expect download_all(tab)[..2].map(file => file.lines().join("\n"))
    == [old_differences, old_pay_lines].map(file => file.lines().join("\n"))
}
