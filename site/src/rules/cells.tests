import ./clock { time_text }

test "times are read in the usual spellings" {
  spellings = ["6:30", "06:30", "0630", "06:30:00", "6:30 AM", "6:30am"]
  expect spellings.all(cell => read_time(cell) == 390)
  expect ["12am", "12:15 AM", "12pm", "10 PM", "24:00"].filter_map(read_time)
    == [0, 15, 720, 1320, 1440]
}

test "what isn't surely a time is refused" {
  cell =
    each("", "6", "630", "6:3", "6.30", "6:60", "24:01", "13pm", "0am", "-1:00", "6:30:15", "éé")
  expect read_time(cell) is none
}

test "every time of day reads back" {
  for minute in 0..1440 { expect read_time(time_text(minute)) == minute }
}

test "a date with its year last is only read once its order is known" {
  expect read_date("2027-04-03", none) == time.Date.of(2027, 4, 3)
  expect read_date("2027/4/3", :month_first) == time.Date.of(2027, 4, 3)
  expect read_date("03/04/2027", none) is none
  expect read_date("03.04.2027", :day_first) == time.Date.of(2027, 4, 3)
  expect read_date("3/4/2027", :month_first) == time.Date.of(2027, 3, 4)
  expect needs_order("03/04/2027") and not needs_order("2027-04-03")
}

test "what isn't surely a date is refused" {
  expect read_date(each("", "Monday", "2027-02-29", "03/04/27", "2027-04", "1-2-3-4"), :day_first)
    is none
}

test "a wage is a positive sum in cents" {
  expect ["22.5", "$22.50", "22,50"].all(cell => read_wage(cell) == 22.50)
  expect read_wage(each("", "0", "-5", "1,200", "22.505", "100000.01", "lots")) is none
}

expect ["", "30", "0:45", "1:00"].filter_map(cell => read_break(cell, :minutes)) == [0, 30, 45, 60]
expect read_break("0.5", :minutes) is none and read_break("-30", :minutes) is none
expect ["-1", "30", "0.125"].all(cell => read_break(cell, :hours) is none)
