import ./reading_helpers { described, lines_left_out, problems }

// Quotes that are read

test "a quoted cell may have spaces around it, as any other may" {
  text = "Date, Name, In, Out, Rate\n2027-03-29, \"Lee, Bo\" , 6:00, 7:00, \"24,50\""
  expect described(text) == ["Lee, Bo Mon 29 Mar 06:00–07:00 60 24.50"]
}

test "a name keeps the quotes that are inside it" {
  expect described("Robert \"Bob\" Lee\t2027-04-06\t08:00\t16:00\t20")
    == ["Robert \"Bob\" Lee Tue 6 Apr 08:00–16:00 480 20.00"]
}

test "a note may begin with words in quotes, and go on after them" {
  note = each(`"Bob" called`, `"a" and "b"`, `"Bob" cut a 5" pipe`, `""late""`)
  expect described("Name\tDate\tIn\tOut\tNote\tRate\nAna\t2027-04-06\t8:00\t9:00\t{note}\t20")
    == ["Ana Tue 6 Apr 08:00–09:00 60 20.00"]
}

test "two notes with a quote each aren't taken for one cell" {
  rows = `Ana,2027-04-06,8:00,9:00,20,late;"` + "\n" + `Bo,2027-04-06,8:00,9:00,20,pipe 5"`
  expect described("Name,Date,In,Out,Rate,Note\n{rows}").size == 2
}

// Quotes that are out of place

test "a quote that's never closed doesn't take the next good line with it" {
  shift = "Bo,2027-04-06,8:00,9:00,20"
  open = each("\"{shift}", "{shift},\"late; bus; called; ok", "{shift},\"")
  note = each("", `"late, sorry"`, `cut 5" pipe`, `pipe 5"`)
  text = "Name,Date,In,Out,Rate,Note\n{open}\nAna,2027-04-06,8:00,9:00,20,{note}"
  expect lines_left_out(text) == [2]
  expect described(text) == ["Ana Tue 6 Apr 08:00–09:00 60 20.00"]
}

test "a line with a quote too many or too few isn't priced, as for half of a name" {
  start = each(`""Lee, Jr"`, `Lee, Jr"`, `""Press",Lee`, `"Out , "late, Lee`)
  expect described("Dept,Name,Date,In,Out,Rate\n{start},2027-04-06,8:00,9:00,20").is_empty()
}

test "a quote that's left open doesn't hide a row below it that has a line break" {
  lines = [
    "Name,Date,In,Out,Rate,Note",
    `Bo,2027-04-06,8:00,9:00,20,"late`,
    `Ana,2027-04-06,8:00,9:00,20,"late`,
    `called"`,
  ]
  message = "Lines 3 to 4 are one row. Take the line break out of its cell in quotes."
  expect problems(lines.join("\n"))
    == ["2: A quotation mark is out of place.", "3: {message}", "4: {message}"]
}
